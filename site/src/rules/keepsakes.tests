// A saved picture looks the same in every later version, and undoes by the same steps. In
// keepsakes/, each .json is a saved picture, and its .txt is a `survey` of how that opened on
// 2027-01-08. If they disagree, a change has redrawn people's pictures. Take the change back, or
// have it apply only to new rumors, and never record the files again.
import codec
import json
import sha256
import ./block { balconies }
import ./creature { creature_of }
import ./edition { SavedEdition }
import ./geometry { Point }
import ./helpers { five_doodles, opened }
import ./picture { Picture }
import ./residents { manner_at }
import ./route { plan, whim_count }
import ./saved { saved_rumors }
import ./wire { Wire }

const doodles_survey: Str = embed "keepsakes/doodles.txt"

// These reach what the doodles don't: lines that are ruled, retraced, barely bent, tiny, huge and
// tangled, copies at the stage's edges, and holds that end just short of a rail, on it and past it.
const oddities: Str = embed "keepsakes/oddities.json"
const oddities_survey: Str = embed "keepsakes/oddities.txt"

// These have tied ways, a longest route, and guests who were invited before a hold, just short of a
// rail, on it, past it and last of all.
const steered: Str = embed "keepsakes/steered.json"
const steered_survey: Str = embed "keepsakes/steered.txt"
const steered_ways: Str = embed "keepsakes/steered_ways.txt"

// These have withdrawals before a hold and between two, on the line's own route and off it, of a
// guest who's about to be reached, and of one whom a later guest relied on.
const withdrawn: Str = embed "keepsakes/withdrawn.json"
const withdrawn_survey: Str = embed "keepsakes/withdrawn.txt"
const withdrawn_ways: Str = embed "keepsakes/withdrawn_ways.txt"

// Every copy, and then what's left before each Undo, with the creature where it waits.
fn survey(take picture: Picture) -> List<Text> {
  var lines = List<Text>()
  for rumor in picture.rumors {
    for it in rumor.copies() {
      lines.push("copy on {it.balcony.number()} at {places([it.perch])} {outline(it.on_rail())}")
    }
  }

  while picture.rumors.last() is some(rumor) {
    lines.push("undo from rumor {picture.rumors.size} with {rumor.copies().size} copies")
    if creature_of(rumor, 0.0) is some(creature) {
      lines.push("creature on {places(creature.legs.map(it => it.foot))} {outline(creature.body)}")
    }

    picture.undo()
  }

  lines
}

// The points are evenly spaced, so a change between two of them moves the others too.
fn outline(wire: Wire) -> Text {
  "is {wire.length().to_fixed(2)} long through {places(wire.resampled(12).points)}"
}

fn places(points: [Point]) -> Text {
  points.map(it => "{it.x.to_fixed(2)} {it.y.to_fixed(2)}").join(" ")
}

// A number's last digit may have been rounded the other way.
fn agree(line: Str, recorded: Str) -> Bool {
  (now, was) = (line.words().list(), recorded.words().list())
  now.size == was.size and every i in 0..now.size {
    if (now[i].to_float(), was[i].to_float()) is (some(a), some(b)) {
      a.is_near(b, 0.015)
    } else {
      now[i] == was[i]
    }
  }
}

fn expect_unchanged(saved: Str, recorded: Str) {
  (now, was) = (survey(opened(saved)), recorded.lines())
  for i in 0..min(now.size, was.size) { expect agree(now[i], was[i]) }
  expect now.size == was.size
}

test "five saved doodles have the same copies in the same places, and undo by the same steps" {
  expect_unchanged(five_doodles, doodles_survey)
}

test "the saved wobble takes its old way home, and fifteen Undos empty the picture" {
  var picture = opened(five_doodles)
  expect picture.rumors[0].copies().map(it => it.balcony.number()).join(" ")
    == "1A 1B 1C 2C 2D 3D 3C 3B 3A 2A 1A"
  for _ in 0..15 {
    expect not picture.rumors.is_empty()
    picture.undo()
  }

  expect picture.rumors.is_empty()
}

test "odd saved lines have the same copies in the same places, and undo by the same steps" {
  expect_unchanged(oddities, oddities_survey)
}

test "a steered picture has the same copies in the same places, and undoes by the same steps" {
  expect_unchanged(steered, steered_survey)
  expect SavedEdition { rumors: saved_rumors(opened(steered)) }
    == json.decode<SavedEdition>(steered)
}

// The whole route before each Undo, with a star for each guest.
fn ways_ahead(take picture: Picture) -> List<Text> {
  var ways = List<Text>()
  while picture.rumors.last() is some(rumor) {
    stops = List.filled_by(rumor.tale.tellings.size, i => {
      "{rumor.tale.tellings[i].balcony.number()}{if rumor.tale.guest_hops.has(i) { "*" } else { "" }}"
    })

    ways.push(stops.join(" "))
    picture.undo()
  }

  ways
}

test "a steered picture has the same way ahead before each Undo" {
  expect ways_ahead(opened(steered)) == steered_ways.lines().map(line => copy line)
}

test "a picture with withdrawals has the same copies, steps and ways ahead" {
  expect_unchanged(withdrawn, withdrawn_survey)
  expect SavedEdition { rumors: saved_rumors(opened(withdrawn)) }
    == json.decode<SavedEdition>(withdrawn)
  expect ways_ahead(opened(withdrawn)) == withdrawn_ways.lines().map(line => copy line)
}

test "every route that a saved rumor could have taken passes the same rails and manners" {
  set_time_limit(120s)
  var routes = ""
  for home in balconies {
    for first in home.neighbors() {
      for whim in 0..whim_count {
        for stop in plan(home, first.rail() - home.rail(), whim) {
          routes.add("{stop.number()} {manner_at(stop).name} ")
        }
      }
    }
  }

  expect codec.hex(sha256.sha256(routes)[..8]) == "7d14b810bc5ac8b5"
}
