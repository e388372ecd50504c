// Picking one copy out from the rest, by its portrait.
import ./rules/tale { Telling }

pub var picked_out: Telling? = none

// A portrait's place in the lineage, since two copies may be just alike.
pub data Place { rumor: Int, hop: Int }

// The last portrait to lose the focus, if its copy had been put back by then. The browser hands the
// focus back after a dialog or another tab, and that isn't a new choice.
var passed_over: Place? = none

pub fn pick_out(take telling: Telling) { @picked_out = telling }
pub fn put_back() { @picked_out = none }

pub fn focus(place: Place, take telling: Telling) {
  if @passed_over != place { pick_out(telling) }
}

pub fn blur(place: Place, telling: Telling) {
  @passed_over = if @picked_out == telling { none } else { place }
  put_back()
}

// The Tab key does make a new choice, even of the portrait that was passed over.
pub fn expect_new_focus() { @passed_over = none }
