// How the households behave while a rumor is about.
import math { pi }
import ./block { Balcony }
import ./creature { Creature, share_retold }
import ./geometry { ease }
import ./picture { Rumor }

// `lean` tips the resident to the right, in radians. `alarm` raises their arms and `peek` parts the
// slats of their blind, each from 0 to 1. `gaze` goes from -1 for the left to 1 for the right.
pub data Reaction { lean: F64 = 0.0, alarm: F64 = 0.0, peek: F64 = 0.0, gaze: F64 = 0.0 }

// Nobody notices a creature that's farther away than this.
const earshot = 290.0

pub fn reaction_at(balcony: Balcony, rumors: [Rumor], creature: Creature?, clock: F64) -> Reaction {
  // Anyone whose own whisper has come home is left with their hands in the air.
  is_aghast = rumors.any(rumor => rumor.is_home() and rumor.tale.mark.home == balcony)
  calm = Reaction { alarm: if is_aghast { 1.0 } else { 0.0 } }
  way = (creature?.place else return calm) - balcony.rail()
  interest = 1.0 - ease(way.length(), 90.0, earshot)
  gaze = (way.x / 80.0).clamp(-1.0, 1.0)
  Reaction {
    lean: 0.24 * gaze * interest,
    alarm: max(calm.alarm, gesture(balcony, rumors.last() else return calm)),
    peek: interest * twitch(balcony, clock),
    gaze,
  }
}

// The resident who's retelling throws up their arms to show how big it was.
fn gesture(balcony: Balcony, rumor: Rumor) -> F64 {
  if rumor.distance <= 0 or rumor.tale.tellings.get(rumor.hops() + 1)?.balcony != balcony {
    return 0.0
  }

  if balcony == rumor.tale.mark.home {
    share_retold(rumor)
  } else {
    (pi * share_retold(rumor)).sin()
  }
}

// A blind snaps open, quivers and snaps shut, out of time with its neighbors.
fn twitch(balcony: Balcony, clock: F64) -> F64 {
  beat = clock * 0.004 + F64(balcony.bay) * 2.1 + F64(balcony.floor) * 1.3
  ease(beat.sin() + 0.5 * (2.7 * beat).sin(), -0.7, -0.3) * (0.9 + 0.1 * (9.0 * beat).sin())
}
