// When a portrait picks out its copy, and when it mustn't.
import test_tabs { BrowserTab, css, role, wait }
import ./gestures { open_page, point_to_rail, put_up, saved_picture, shows_wire, tale_from }
import ./rules/creature { creature_of }
import ./rules/helpers { flat, picture_of }

with test_tabs

fn portrait() -> Text { role(:button, "Mr Banerjee put a hook on the end") }

// A rumor has gone home from 3C by way of 3D, and a new mark waits on 5E.
fn page_with_portraits() -> BrowserTab {
  tab = open_page()
  var picture = picture_of(tale_from(tab, "3C"), 99_000)
  picture.whisper(tale_from(tab, "5E"))
  put_up(tab, picture)
  tab.set_reduced_motion(true)
  tab
}

// While his copy is picked out, the nameplate is his, and the mark on 5E is hidden.
fn is_picked_out(tab: BrowserTab) -> Bool {
  wait(200ms)
  creature = creature_of(saved_picture(tab).rumors[1], 0.0) else panic("it's waiting")
  is_hidden = not shows_wire(tab, creature.body)
  expect not is_hidden or tab.texts(css(".nameplate strong")) == ["Mr Banerjee"]
  is_hidden
}

fn expect_invites_mrs_bellamy(tab: BrowserTab) {
  point_to_rail(tab, "4G")
  expect not is_picked_out(tab) and tab.texts(css(".nameplate strong")) == ["Mrs Bellamy"]
  tab.press("i")
  expect saved_picture(tab).rumors[1].steps.map(it => it.deed) == [:invitation(flat("4G"))]
}

type Absence = other_tab | help

fn Absence.leave_and_return(self, tab: BrowserTab) {
  match self {
    :other_tab => {
      // A browser tells the focused element of both, though a test's tab doesn't.
      has_focus = tab.is_focused(portrait())
      if has_focus { tab.fire_event(portrait(), "blur") }
      tab.hide()
      tab.show()
      if has_focus { tab.fire_event(portrait(), "focus") }
    }
    :help => {
      tab.press("?")
      expect tab.is_visible(role(:dialog))
      tab.press("escape")
    }
  }
}

fn tab_to_portrait(tab: BrowserTab) {
  tab.focus("Help")
  for _ in 0..3 { tab.press("tab") }
  expect tab.is_focused(portrait())
}

test "a portrait that was clicked isn't picked out again on coming back" {
  set_time_limit(120s)
  tab = page_with_portraits()
  tab.click(portrait())
  point_to_rail(tab, "2B")
  each(Absence.all).leave_and_return(tab)
  expect not is_picked_out(tab)
  expect_invites_mrs_bellamy(tab)
}

test "a portrait that has the focus gives way to the balcony under the pointer" {
  set_time_limit(120s)
  tab = page_with_portraits()
  tab_to_portrait(tab)
  expect is_picked_out(tab)
  expect_invites_mrs_bellamy(tab)
}

type Pick = point | click | tap | tab_key

fn Pick.do_in(self, tab: BrowserTab) {
  match self {
    :point => tab.hover(portrait())
    :click => tab.click(portrait())
    :tap => tab.tap(portrait())
    :tab_key => tab_to_portrait(tab)
  }
}

// What's done between picking a copy out and going away.
type Next = nothing | point_at_balcony | point_at_title | arrow

fn Next.do_in(self, tab: BrowserTab) {
  match self {
    :nothing => {}
    :point_at_balcony => point_to_rail(tab, "2B")
    :point_at_title => tab.hover(css("h1"))
    :arrow => tab.press("left")
  }
}

test "however a copy was picked out or put back, coming back picks out nothing new" {
  set_time_limit(300s)
  (pick, tab) = (each(Pick.all), page_with_portraits())
  for next in Next.all {
    for absence in Absence.all {
      pick.do_in(tab)
      expect is_picked_out(tab)
      next.do_in(tab)
      was_picked_out = is_picked_out(tab)
      for _ in 0..2 { absence.leave_and_return(tab) }
      expect was_picked_out or not is_picked_out(tab)
      expect (pick, next) != (:tab_key, :nothing) or is_picked_out(tab)

      point_to_rail(tab, "4G")
      expect not is_picked_out(tab) and tab.texts(css(".nameplate small")) == ["4G"]
    }
  }
}

test "Tab picks out a portrait that was put back, on coming to it again" {
  set_time_limit(120s)
  tab = page_with_portraits()
  tab.click(portrait())
  point_to_rail(tab, "2B")
  for key in ["shift+tab", "tab"] { tab.press(key) }
  expect is_picked_out(tab)
}
