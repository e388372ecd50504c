// A sentence on what's happening, or on what to do next.
import ./block { Balcony }
import ./picture { Deed, Rumor, hop_time }
import ./residents { manner_at, name_at }
import ./session { Session }
import ./tale { Refusal }

const ordinals: List<Text> = [
  "First", "Second", "Third", "Fourth", "Fifth", "Sixth", "Seventh", "Eighth", "Ninth", "Tenth",
  "Eleventh", "Twelfth", "Thirteenth", "Fourteenth", "Fifteenth",
]

// `hint` is why a press or an invitation has just come to nothing, if one has.
pub fn narrate(session: Session, hint: Str? = none) -> Text {
  if session.sketch is some(sketch) {
    if sketch.press.is_line() { return "Let go, and it will stand up." }
    if sketch.is_hesitant() {
      if not session.picture.has_creature() { return "Draw a line when you're ready." }
      return "Draw a line, or hold the red button to spread the rumor."
    }
  }

  if hint is some(reason) { return reason }
  if session.phase is :rewinding(_) { return "Taking it back…" }
  rumor = session.picture.rumors.last() else return "Draw one small line on any balcony."
  if rumor.is_home() {
    growth = rumor.latest().wire.span() / rumor.tale.mark.wire().span()
    return "It has come home, {growth.to_fixed(0)} times the size. Dare you start another?"
  }

  match news(rumor, is_running: session.phase is :running) {
    some(:invitation(guest)) => return "{name_at(guest)} is invited, and {manner_at(guest).habit}."
    some(:withdrawal(guest)) => return "{name_at(guest)} is no longer invited."
    some(:run) | none => {}
  }

  if rumor.hops() > 0 {
    return "{ordinals[rumor.hops() - 1]} balcony: {describe(rumor, rumor.hops())}."
  }

  if session.phase is :running {
    "It creeps next door…"
  } else {
    "It waits, trembling. Keep the button held down."
  }
}

// A change of guests is news until the next step. If that's a run, it stays for long enough to be
// read.
fn news(rumor: Rumor, is_running: Bool) -> Deed? {
  step = try rumor.steps.get(rumor.steps.size - if is_running { 2 } else { 1 })
  if rumor.distance - step.distance < hop_time { step.deed } else { none }
}

pub fn explain(refusal: Refusal, guest: Balcony) -> Text {
  match refusal {
    :settled => "{guest.number()} is home, or on the settled part of the route."
    :out_of_reach => "No route can reach {guest.number()} and still get home."
  }
}

// What was done to a rumor at this step of its route.
pub fn describe(rumor: Rumor, hop: Int) -> Text {
  balcony = rumor.tale.tellings[hop].balcony
  if hop == 0 { return "You whispered it at {balcony.number()}" }
  "{name_at(balcony)} {manner_at(balcony).past}"
}
