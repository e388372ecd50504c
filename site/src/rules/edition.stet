// How tabs share one picture. A busy tab reads the storage as it was some time ago, so any save may
// be written over by one that knows nothing of it. So each version of a rumor has a stamp, and a
// save says which stamps it has heard of. That tells a rumor that was taken away from one that was
// only missed. Each save also leaves a spare, from which a rumor that was missed is put back.
import codec
import json { Json }
import sha256
import ./picture { Picture }
import ./saved { SavedRumor, replay, saved_rumors }

// Names one version of a rumor, or one save. Each author numbers their own from 1.
pub data Stamp { author: Text, number: Int }

pub fn Stamp.is_among(self, heard: Map<Text, Int>) -> Bool {
  heard.get(@author) is some(latest) and @number <= latest
}

// The rumors as somebody knows them. `heard` has the latest number that's known from each author.
pub type Edition { rumors: Map<Stamp, SavedRumor> = Map(), heard: Map<Text, Int> = Map() }

pub fn Edition.new() -> Edition { Edition {} }

fn Edition.has_heard(self, stamp: Stamp) -> Bool { stamp.is_among(@heard) }

// That version has been undone, cleared, or replaced by a later one.
fn Edition.has_dropped(self, stamp: Stamp) -> Bool { @has_heard(stamp) and not @rumors.has(stamp) }

pub fn Edition.next_stamp(edit self, author: Str) -> Stamp {
  number = (@heard.get(author) else 0) + 1
  @heard[author] = number
  Stamp { author, number }
}

// Puts two editions together, with what only the second has on top. If both have moved or steered
// one rumor, both of its versions are kept.
fn merge(first: Edition, second: Edition) -> Edition {
  // However far behind either is, a rumor only goes if one of them has had it and taken it away.
  claim every stamp: Stamp {
    result.rumors.has(stamp)
      == ((first.rumors.has(stamp) or second.rumors.has(stamp))
        and not first.has_dropped(stamp)
        and not second.has_dropped(stamp))
  }

  claim every stamp, rumor in result.rumors {
    identical(some(rumor), first.rumors.get(stamp))
      or identical(some(rumor), second.rumors.get(stamp))
  }

  // What has been taken away is remembered, so no later merge brings it back.
  claim every stamp: Stamp {
    result.has_dropped(stamp) == (first.has_dropped(stamp) or second.has_dropped(stamp))
  }

  var rumors = first.rumors, heard = first.heard
  rumors.retain((stamp, _) => not second.has_dropped(stamp))
  for stamp, rumor in second.rumors {
    if not first.has_heard(stamp) { rumors[stamp] = rumor }
  }

  for author, number in second.heard {
    invariant every stamp: Stamp {
      stamp.is_among(heard)
        == (first.has_heard(stamp) or (second.has_heard(stamp) and not _rest.has(stamp.author)))
    }

    heard[author] = max(number, heard.get(author) else number)
  }

  Edition { rumors, heard }
}

// The edition that has just these rumors. Those that it had keep their stamps.
fn Edition.revised(self, rumors: [SavedRumor], author: Str?) -> Edition {
  var revised = Edition { heard: @heard }, unmatched = @rumors.keys()
  for rumor in rumors {
    stamp = if unmatched.find_where(it => @rumors.get(it) == rumor) is some(i) {
      unmatched.remove(i)
    } else {
      revised.next_stamp(author else fingerprint(rumor))
    }

    revised.rumors[stamp] = rumor
  }

  revised
}

// This stands in for an unknown author, so that every tab gives the rumor the same stamp.
fn fingerprint(rumor: SavedRumor) -> Text {
  codec.hex(sha256.sha256(json.encode(SavedEdition { rumors: [rumor] }))[..6])
}

// A whole save, with a stamp for each rumor. An older version of the page saves only the rumors.
pub data SavedEdition {
  rumors: List<SavedRumor> = [],
  stamps: List<Stamp> = [],
  heard: Map<Text, Int> = Map(),
}

pub SavedEdition is Json

fn SavedEdition.is_stamped(self) -> Bool { not @heard.is_empty() and @stamps.size == @rumors.size }

pub fn Edition.saved(self) -> SavedEdition {
  SavedEdition { rumors: @rumors.values(), stamps: @rumors.keys(), heard: @heard }
}

// A second copy of a save. It has all the stamps, but may have room for only the newest rumors.
pub data Spare {
  newest: List<SavedRumor> = [],
  stamps: List<Stamp> = [],
  heard: Map<Text, Int> = Map(),
}

pub Spare is Json {
  is_saved = true
  newest as "rumors"
}

pub fn Spare.of(take saved: SavedEdition) -> Spare {
  SavedEdition { rumors, stamps, heard } = take saved
  Spare { newest: rumors, stamps, heard }
}

// Leaves out the older half of its rumors, which other tabs are the likeliest to have.
pub fn Spare.halve(edit self) { @newest.remove_range(0, @newest.size.ceil_div(2)) }

// The edition that was saved, with the rumors that the spare leaves out taken from `known`. It's
// none if that hasn't heard of one, or if the spare is damaged.
fn Spare.made_whole(self, known: Edition) -> Edition? {
  left_out = @stamps.size - @newest.size
  if @heard.is_empty() or left_out < 0 { return none }
  var edition = Edition { heard: @heard }
  for stamp in @stamps[..left_out] {
    if not known.has_dropped(stamp) { edition.rumors[stamp] = try known.rumors.get(stamp) }
  }

  for i, rumor in @newest { edition.rumors[@stamps[left_out + i]] = rumor }
  edition
}

// Puts back the work in these spares, underneath that of whoever saved over them.
fn Edition.with_spares(self, spares: [Spare]) -> Edition {
  var edition = self
  for spare in spares {
    edition = merge(spare.made_whole(edition) else continue, edition)
  }

  edition
}

// The edition that a save stands for. One with no stamps is taken to have heard of this edition and
// the spares. `shown` only saves time.
pub fn Edition.reading(self, saved: SavedEdition, spares: [Spare], shown: Picture) -> Edition {
  if not saved.is_stamped() {
    // Whatever is damaged is mended first, or each tab would add a mended version of its own.
    return @with_spares(spares).revised(saved_rumors(replay(saved.rumors, known: shown)), none)
  }

  var edition = Edition { heard: saved.heard }
  for i, stamp in saved.stamps { edition.rumors[stamp] = saved.rumors[i] }
  edition
}

// Where a tab stands once it has taken in what others have saved. `base` has all that has been
// saved, and `merged` has the tab's own unsaved work on top.
pub data CaughtUp { base: Edition, merged: Edition }

// Takes in a save and the spares that it missed. `picture` has grown from this edition.
pub fn Edition.caught_up(
  self,
  saved: SavedEdition,
  spares: [Spare],
  picture: Picture,
  author: Str,
) -> CaughtUp {
  theirs = @reading(saved, spares, picture).with_spares(spares)
  ours = @revised(saved_rumors(picture), author)
  CaughtUp { base: merge(theirs, self), merged: merge(theirs, ours) }
}
