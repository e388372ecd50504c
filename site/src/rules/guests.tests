// Invitations and withdrawals, among the holds and Undo.
import ./block { Balcony, balconies }
import ./doodles { Doodle }
import ./geometry { Point }
import ./helpers { any_flat, flat, numbered_way, run_for, space }
import ./manners { retell }
import ./narration { narrate }
import ./picture { Picture, hop_time, rise_time }
import ./residents { manner_at }
import ./session { Grip, Session }
import ./shapes { mark_on, through }
import ./tale { Refusal }

// A mark that has just been drawn, toward the right or the left.
fn rising_on(home: Str, toward: Int = 40) -> Session {
  var session = Session(Picture())
  session.whisper(mark_on(flat(home), through([(0, 0), (toward / 4, 12), (toward, -9)])))
  session
}

fn waiting_on(home: Str, toward: Int = 40, distance: Size = 0) -> Session {
  var session = rising_on(home, toward: toward)
  session.advance(rise_time)
  run_for(edit session, distance)
  session
}

fn undo_and_wait(edit session: Session) {
  session.undo()
  while session.phase is :rewinding(_) { session.advance(50) }
}

fn stops(session: Session) -> List<Balcony> {
  session.picture.rumors[0].tale.tellings.map(telling => telling.balcony)
}

fn way(session: Session) -> Text { stops(session).map(it => it.number()).join(" ") }

test "three guests lead a waiting creature round by their rails" {
  var session = waiting_on("3C", toward: -40)
  expect way(session).starts_with("3C 3B")
  for guest in ["3F", "5F", "5C"] { session.invite(flat(guest)) }
  expect way(session) == "3C 3D 3E 3F 4F 5F 5E 5D 5C 4C 3C" and session.shown()[0].distance == 0
  expect narrate(session) == "Mrs Novak is invited, and {manner_at(flat("5C")).habit}."
}

test "a refusal gives its reason and changes nothing, even during a hold" {
  var session = waiting_on("3C")
  for guest in ["3F", "5F"] { session.invite(flat(guest)) }
  session.hold(space)
  session.advance(each(0, 300))
  before = copy session
  for guest in ["3E", "3C", "5F"] { expect session.invite(flat(guest)) fails Refusal.settled }
  for guest in ["2D", "4G"] {
    expect session.invite(flat(guest)) fails Refusal.out_of_reach
  }

  expect session == before
}

test "a creature that's between two rails goes on to the next before it turns" {
  var session = waiting_on("3C", distance: each(1, 700, hop_time))
  expect session.invite(flat("3D")) fails Refusal.settled
  session.invite(flat("4C"))
  expect way(session).starts_with("3C 3D 4D 4C") and stops(session).size == 11
}

test "a guest who's on the only way home comes last" {
  var session = waiting_on("1A", distance: 700)
  session.invite(flat("2A"))
  expect way(session).ends_with("2A 1A") and session.shown()[0].tale.guest_hops == [9]
}

test "on its last hop, it takes no more guests" {
  var session = waiting_on("3C")
  for guest in ["3F", "5F", "5C"] { session.invite(flat(guest)) }
  run_for(edit session, 9 * hop_time + 1)
  expect session.invite(flat("4B")) fails Refusal.out_of_reach
}

test "an invitation divides a hold, and is a step even if the route already went that way" {
  var session = waiting_on("3C")
  first = copy session.picture
  session.hold(space)
  session.advance(700)
  halfway = copy session.picture
  session.invite(stops(session)[2])
  invited = copy session.picture
  session.advance(2000)
  expect session.shown()[0].distance == 2700
  for picture in [invited, halfway, first, Picture()] {
    undo_and_wait(edit session)
    expect session.shown() == picture.rumors
  }
}

test "a mark that's standing up takes a guest, and goes on standing up if that's undone" {
  var session = rising_on("3C")
  session.advance(300)
  before = copy session
  session.invite(flat("3F"))
  expect session.shown()[0].distance == -800 and session.shown()[0].tale.guest_hops == [3]
  session.undo()
  expect session == before
}

test "nobody is invited with no creature, while a line is drawn, or during a walk back" {
  var drawing = waiting_on("3C"), retreating = waiting_on("3C", distance: 3000)
  drawing.press_pen(flat("2F").rail())
  drawing.move_pen(flat("2F").rail() + Point(30.0, 0.0))
  retreating.undo()
  before = each(Session(Picture()), waiting_on("3C", distance: 99_000), drawing, retreating)
  var session = copy before
  session.invite(flat("3F"))
  expect session == before
}

test "if a hold and its invitation are undone at once, it walks back the way that it came" {
  var session = waiting_on("3C", toward: -40)
  before = copy session
  session.invite(flat("3F"))
  run_for(edit session, 3 * hop_time)
  for _ in 0..2 { session.undo() }
  for number in ["3F", "3E", "3D", "3C"] {
    expect session.shown()[0].latest().balcony.number() == number
    session.advance(hop_time / 4)
  }

  expect session == before
}

test "the sentence names a guest for a hop's time during a hold, and counts to fifteen" {
  var session = waiting_on("1A")
  session.invite(flat("3G"))
  session.hold(space)
  session.advance(hop_time - 1)
  expect narrate(session).starts_with("Dr Amsel is invited")
  for ordinal in ["First", "Eighth", "Fifteenth"] {
    session.advance(if ordinal == "First" { 1 } else { 7 * hop_time })
    expect narrate(session).starts_with("{ordinal} balcony")
  }
}

fn with_guests(take session: Session, guests: Str) -> Session {
  for guest in guests.words() { session.invite(flat(guest)) }
  session
}

test "a withdrawal gives the route that there would have been, and the numbers close up" {
  (distance, guests, withdrawn, route) = each(
    (0, "5B 5E 2E", "5B", "3C 3D 3E 4E 5E#1 5F 4F 3F 2F 2E#2 2D 2C 3C"),
    (0, "5B 5E 2E", "5E", "3C 3B 4B 5B#1 5C 4C 4D 3D 3E 2E#2 2D 2C 3C"),
    (0, "3F 5F 5C", "3F", "3C 3D 3E 3F 4F 5F#1 5E 5D 5C#2 4C 3C"),
    (700, "5D 3F", "5D", "3C 3D 3E 3F#1 2F 1F 1E 1D 1C 2C 3C"),
  )
  var session = with_guests(waiting_on("3C", distance: distance), guests)
  session.withdraw(flat(withdrawn))
  expect numbered_way(session.picture) == route
}

test "withdrawing the only guest brings the first route back, and they can be invited again" {
  first = each(rising_on("3C", toward: -40), waiting_on("3C", toward: -40))
  var session = with_guests(first, "3F")
  session.withdraw(flat("3F"))
  expect session.shown()[0].tale == first.shown()[0].tale and session.phase == first.phase
  expect narrate(session) == "Young Teo is no longer invited."
  expect way(with_guests(session, "3F")) == way(with_guests(first, "3F"))
}

test "a creature that has turned off toward a guest keeps its place and its copies, and goes home" {
  var session = with_guests(waiting_on("3C", toward: -40), "3F")
  run_for(edit session, each(hop_time + 1, 2 * hop_time))
  before = copy session.shown()[0]
  session.withdraw(flat("3F"))
  expect numbered_way(session.picture) == "3C 3D 3E 2E 1E 1D 1C 1B 2B 2C 3C"
  expect session.shown()[0].copies() == before.copies()
  expect session.shown()[0].distance == before.distance
}

test "a guest can be withdrawn until the creature reaches them, though it doesn't turn round" {
  var session = with_guests(waiting_on("3C"), "3F 5F")
  run_for(edit session, 3 * hop_time - 1)
  var early = copy session
  early.withdraw(flat("3F"))
  expect numbered_way(early.picture) == "3C 3D 3E 3F 4F 5F#1 5E 4E 4D 4C 3C"

  session.hold(space)
  session.advance(1)
  before = copy session
  for number in ["3F", "4F", "3C", "1A"] { session.withdraw(flat(number)) }
  expect session == before
}

test "a later guest stays, though the shortest way to the one before would pass them or cut them off" {
  (guests, route) = each(
    ("6B 3E 3D", "3C 2C 2D 2E 3E#1 3D#2 4D 4C 4B 3B 3C"),
    ("1D 4G 2E", "3C 4C 4D 4E 4F 4G#1 3G 2G 2F 2E#2 2D 2C 3C"),
  )
  expect with_guests(waiting_on("3C"), guests[3..]) fails _
  var session = with_guests(waiting_on("3C"), guests)
  session.withdraw(flat(guests[..2]))
  expect numbered_way(session.picture) == route
}

test "nobody is withdrawn while a line is drawn, or during a walk back" {
  var drawing = with_guests(waiting_on("3C"), "3F")
  var retreating = copy drawing
  drawing.press_pen(flat("2F").rail())
  run_for(edit retreating, 3000)
  retreating.undo()
  before = each(drawing, retreating)
  var session = copy before
  session.withdraw(flat("3F"))
  expect session == before
}

type Move = invite(u8) | withdraw(u8) | hold | let_go | wait(u8) | undo

test "however it's steered, Undo agrees with a pile of pictures, and it visits its guests in order" (
  home: u8,
  moves: [Move; 36],
) {
  set_time_limit(120s)
  var session = Session(Picture()), pile = List<(Picture, List<Balcony>)>()
  var guests = List<Balcony>(), is_hold_on_pile = false
  session.whisper(Doodle.curl.on(any_flat(home)))
  for move in moves {
    before = copy session.picture
    match move {
      :invite(place) => {
        guest = any_flat(place)
        session.invite(guest) catch _ {}
        if session.picture == before { continue }
        expect session.picture.rumors[0].copies() == before.rumors[0].copies()
        pile.push((before, guests))
        guests.push(guest)
        is_hold_on_pile = false
      }
      :withdraw(place) => {
        if guests.is_empty() { continue }
        guest = any_flat(place, among: guests)
        is_allowed =
          session.takes_guests() and not before.rumors[0].copies().any(it => it.balcony == guest)
        session.withdraw(guest)
        expect (session.picture != before) == is_allowed
        if not is_allowed { continue }
        expect session.picture.rumors[0].copies() == before.rumors[0].copies()
        pile.push((before, guests))
        guests.retain(it => it != guest)
        is_hold_on_pile = false
      }
      :hold => session.hold(space)
      :let_go => session.let_go(space)
      :wait(time) => {
        session.advance(8 * Int(time))
        if session.picture == before { continue }
        if not is_hold_on_pile { pile.push((before, guests)) }
        is_hold_on_pile = true
      }
      :undo => {
        (picture, invited) = pile.pop() else continue
        session.undo()
        expect session.picture == picture
        guests = invited
      }
    }

    if session.grips.is_empty() { is_hold_on_pile = false }
  }

  for _ in 0..4 { run_for(edit session, 30_000) }
  copies = session.picture.rumors[0].copies()
  rails = copies.map(telling => telling.balcony)
  expect rails.filter(it => guests.has(it)) == guests
  expect 11 <= rails.size <= 17
    and rails.last() == rails[0]
    and Set.of(rails).size == rails.size - 1
  for i in 1..copies.size {
    expect copies[i].wire == retell(manner_at(rails[i]), copies[i - 1].wire)
  }
}
