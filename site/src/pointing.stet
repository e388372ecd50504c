// Which balcony is chosen, and what its nameplate offers.
import ./picking
import ./rules/block { Balcony, balcony_in }
import ./rules/tale { Tale }
import ./rules/wire { Wire }
import ./state

var pointed_at: Balcony? = none

// The balcony whose resident is being introduced.
pub live chosen = if state.session.sketch is some(sketch) {
  some(sketch.press.home)
} else if picking.picked_out is some(telling) {
  some(telling.balcony)
} else {
  @pointed_at
}

pub fn point_at(balcony: Balcony?) {
  @pointed_at = balcony
  if balcony is not none { picking.put_back() }
}

// Chooses the next balcony in a direction, if there is one. The first step starts in the middle.
pub fn step(bays: Int, floors: Int) {
  here = @pointed_at else return point_at(balcony_in(3, 3))
  point_at(balcony_in(here.bay + bays, here.floor + floors) else here)
}

// All that an invitation would depend on. `reached` is the hop that the creature is at or making
// for.
data Prospect { tale: Frozen<Tale>, reached: Int, guest: Balcony }

// This changes at most once a hop, so `preview` isn't worked out again on every frame.
live prospect: Prospect? = if state.session.would_take_guests()
    and @chosen is some(guest)
    and state.session.picture.rumors.last() is some(rumor) {
  Prospect { tale: rumor.tale, reached: rumor.hop_ahead(), guest }
} else {
  none
}

// The copy that the chosen resident would make if they were invited now.
pub live preview: Wire? = if @prospect is some(it) {
  it.tale.copy_by(it.reached, it.guest)
} else {
  none
}

// Whether a tap would withdraw the chosen resident's invitation.
pub live offers_withdrawal = @prospect is some(it) and state.session.picture.expects(it.guest)
