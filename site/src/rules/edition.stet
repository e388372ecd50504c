// How tabs share one picture. A busy tab reads the storage as it was some time ago, so any save may
// be written over by one that knows nothing of it. So each version of a rumor has a stamp, and a
// save says which stamps it has heard of. That tells a rumor that was taken away from one that was
// only missed.
import codec
import json
import sha256
import ./picture { Picture }
import ./saved { Saved, SavedRumor, Stamp }

// The rumors as somebody knows them. `heard` has the latest number that's known from each author.
pub type Edition { rumors: Map<Stamp, SavedRumor> = Map(), heard: Map<Text, Int> = Map() }

pub fn Edition.new() -> Edition { Edition {} }

fn Edition.has_heard(self, stamp: Stamp) -> Bool { stamp.is_among(@heard) }

// That version has been undone, cleared, or replaced by a later one.
fn Edition.has_dropped(self, stamp: Stamp) -> Bool { @has_heard(stamp) and not @rumors.has(stamp) }

pub fn Edition.next_stamp(edit self, author: Str) -> Stamp {
  number = (@heard.get(author) else 0) + 1
  @heard[author] = number
  Stamp { author, number }
}

// Puts two editions together, with what only the second has on top. If both have moved or steered
// one rumor, both of its versions are kept.
fn merge(first: Edition, second: Edition) -> Edition {
  // However far behind either is, a rumor only goes if one of them has had it and taken it away.
  claim every stamp: Stamp {
    result.rumors.has(stamp)
      == ((first.rumors.has(stamp) or second.rumors.has(stamp))
        and not first.has_dropped(stamp)
        and not second.has_dropped(stamp))
  }

  claim every stamp, rumor in result.rumors {
    identical(some(rumor), first.rumors.get(stamp))
      or identical(some(rumor), second.rumors.get(stamp))
  }

  // What has been taken away is remembered, so no later merge brings it back.
  claim every stamp: Stamp {
    result.has_dropped(stamp) == (first.has_dropped(stamp) or second.has_dropped(stamp))
  }

  var rumors = first.rumors, heard = first.heard
  rumors.retain((stamp, _) => not second.has_dropped(stamp))
  for stamp, rumor in second.rumors {
    if not first.has_heard(stamp) { rumors[stamp] = rumor }
  }

  for author, number in second.heard {
    invariant every stamp: Stamp {
      stamp.is_among(heard)
        == (first.has_heard(stamp) or (second.has_heard(stamp) and not _rest.has(stamp.author)))
    }

    heard[author] = max(number, heard.get(author) else number)
  }

  Edition { rumors, heard }
}

// The edition that has just these rumors. Those that it had keep their stamps.
fn Edition.revised(self, rumors: [SavedRumor], author: Str?) -> Edition {
  var revised = Edition { heard: @heard }, unmatched = @rumors.keys()
  for rumor in rumors {
    stamp = if unmatched.find_where(it => @rumors.get(it) == rumor) is some(i) {
      unmatched.remove(i)
    } else {
      revised.next_stamp(author else fingerprint(rumor))
    }

    revised.rumors[stamp] = rumor
  }

  revised
}

// This stands in for an unknown author, so that every tab gives the rumor the same stamp.
fn fingerprint(rumor: SavedRumor) -> Text {
  codec.hex(sha256.sha256(json.encode(Saved { rumors: [rumor] }))[..6])
}

pub fn Edition.saved(self) -> Saved {
  Saved { rumors: @rumors.values(), stamps: @rumors.keys(), heard: @heard }
}

// A spare may leave out its oldest rumors, which are then taken from `known`. This returns none if
// that hasn't heard of one, or if the save has no stamps.
fn Edition.of(saved: Saved, known: Edition = Edition {}) -> Edition? {
  left_out = saved.stamps.size - saved.rumors.size
  if saved.heard.is_empty() or left_out < 0 { return none }
  var edition = Edition { heard: saved.heard }
  for i, stamp in saved.stamps {
    if i >= left_out {
      edition.rumors[stamp] = saved.rumors[i - left_out]
    } else if not known.has_dropped(stamp) {
      edition.rumors[stamp] = try known.rumors.get(stamp)
    }
  }

  edition
}

// Puts back the work in these spares, underneath that of whoever saved over them.
fn Edition.with_spares(self, spares: [Saved]) -> Edition {
  var edition = self
  for spare in spares {
    edition = merge(Edition.of(spare, known: edition) else continue, edition)
  }

  edition
}

// What a saved picture says. An older version saves no stamps, so it's taken to have heard of this
// edition and the spares. `shown` only saves time.
pub fn Edition.reading(self, saved: Saved, spares: [Saved], shown: Picture) -> Edition {
  if Edition.of(saved) is some(edition) { return edition }

  // Whatever is damaged is mended first, or each tab would add a mended version of its own.
  @with_spares(spares).revised(Saved.of(saved.replay(known: shown)).rumors, none)
}

// Takes in a save and the spares that it missed. This edition is the one that `picture` has grown
// from, and the result has that work on top.
pub fn Edition.catch_up(
  edit self,
  saved: Saved,
  spares: [Saved],
  picture: Picture,
  author: Str,
) -> Edition {
  theirs = @reading(saved, spares, picture).with_spares(spares)
  ours = @revised(Saved.of(picture).rumors, author)
  self = merge(theirs, self)
  merge(theirs, ours)
}
