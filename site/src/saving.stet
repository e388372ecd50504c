// Keeps the picture saved, and in step with other tabs. rules/edition.stet says how their work is
// merged, and shelf.stet where it's stored.
import page
import storage
import ./rules/edition { Edition, SavedEdition }
import ./rules/saved { SavedRumor, replay, saved_rumors }
import ./shelf { first_save, latest_save, spares_missed_by }
import ./state

// The saved picture that this tab's own has grown from. Any difference is this tab's unsaved work.
var base = Edition().reading(first_save(), spares_missed_by(first_save()), state.session.picture)

// This tab's name in the stamps, until it's reloaded. A name is stored with every rumor, so it's
// only the last 12 digits of a UUID. Those are all random, which is enough to tell tabs apart.
var author: Text = page.uuid()[24..]

// This hears of other tabs' spares as well as their saves.
live other_tabs =
  storage.watch(shelf.picture_key, on.outside_change: sync(latest_save() else SavedEdition {}))

// A tab that was frozen isn't told what it has missed, so it also looks when it's shown again.
task keep_saved {
  run while state.session.grips.is_empty()
  restart on state.session.picture, Window.is_visible()

  sync(latest_save() else @base.saved())
}

// Takes in what other tabs have saved, and saves whatever the storage then lacks.
fn sync(saved: SavedEdition) {
  now = @base.caught_up(saved, spares_missed_by(saved), state.session.picture, @author)
  @base = now.base
  rumors = now.merged.saved().rumors
  show(rumors)
  if should_save(rumors, over: saved) { save(now.merged) }
}

fn show(rumors: [SavedRumor]) {
  if rumors != saved_rumors(state.session.picture) {
    state.adopt(replay(rumors, known: state.session.picture))
  }
}

// The picture changes on every frame of a run, so that's saved only when the button is let go.
fn should_save(rumors: [SavedRumor], over: SavedEdition) -> Bool {
  state.session.grips.is_empty() and (rumors != over.rumors or shelf.has_failed)
}

fn save(take edition: Edition) {
  stamp = edition.next_stamp(@author)
  shelf.put(stamp, edition.saved())
  if not shelf.has_failed { @base = edition }
}
