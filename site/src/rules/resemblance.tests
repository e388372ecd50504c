// The family resemblance. A claim says that each resident is given the copy before, and these tests
// say that it can be recognized in what they make of it, as in a police lineup.
import math
import ./block { balconies }
import ./doodles { Doodle }
import ./geometry { Point }
import ./manners { Manner, retell }
import ./shapes { knot, through }
import ./tale { Tale }
import ./wire { Wire }

const piece_count = 64

// A short length of a wire whose span has been made 1.
data Piece { place: Point, direction: Point }

fn pieces_of(wire: Wire) -> List<Piece> {
  points = wire.scaled_to(1.0).resampled(piece_count + 1).points
  List.filled_by(piece_count, i => {
    Piece { place: points[i], direction: (points[i + 1] - points[i]).unit() }
  })
}

// Follows both wires from end to end, and adds up how they differ. Either may wait while the other
// goes round a new hook or loop, which is known as dynamic time warping. Residents are meant to add
// things, so what the child has gained counts for half as much as what it has lost.
fn difference(parent: Wire, child: Wire) -> F64 {
  (these, those) = (pieces_of(parent), pieces_of(child))
  var costs = [0.0].list() + List.filled(piece_count, F64.infinity())
  for this in these {
    var next: List<F64> = [F64.infinity()]
    for i, that in those {
      gap = this.place.distance_to(that.place) + this.direction.distance_to(that.direction)
      next.push(min(min(costs[i], costs[i + 1]) + gap, next[i] + gap / 2.0))
    }

    costs = next
  }

  costs[piece_count] / F64(piece_count)
}

// A shape is still recognized if it's been tipped a little, as twisting may do.
fn unlikeness(parent: Wire, child: Wire) -> F64 {
  tipped = [-0.6, 0.0, 0.6].map(angle => Wire(parent.points.map(point => point.rotated(angle))))
  tipped.map(wire => difference(wire, child)).min() else panic("there are three")
}

// For each child, the position of the wire in the lineup that it looks most like.
fn pick_parents(children: [Wire], lineup: [Wire]) -> List<Int> {
  children.filter_map(child => lineup.find_min_by(wire => unlikeness(wire, child)))
}

// A tale from each of the five doodles. As `shift` goes from 0 to 35, each starts on every balcony.
fn families(shift: Int) -> List<Tale> {
  Doodle.all.map(doodle => Tale(doodle.on(balconies[(shift + 7 * Int(doodle)) % balconies.size])))
}

fn generation(tales: [Tale], hop: Int) -> List<Wire> { tales.map(tale => tale.tellings[hop].wire) }

test "the measure sees a wire's shape, and not its size or its place" {
  expect unlikeness(knot(), knot().scaled_to(300.0).moved(Point(80.0, 5.0))) < 1e-6
  expect unlikeness(through([(0, 0), (9, 0)]), through([(0, 0), (0, 9)])) > 1.0
}

test "whatever the manner, and however tangled the wire, a copy looks most like its own parent" {
  set_time_limit(120s)
  (manner, tales) = (each(Manner.all), families(0))
  for hop in 0..=10 {
    heard = generation(tales, hop)
    expect pick_parents(heard.map(wire => retell(manner, wire)), heard) == [0, 1, 2, 3, 4]
  }
}

test "no manner loses a part of the line, so lines that differ by one tooth can be told apart" {
  (manner, x) = (each(Manner.all), each(4, 22, 40, 58, 76))
  heard = [-20, 20].map(y => through([(0, 0), (x, 0), (x + 10, y), (x + 20, 0), (100, 0)]))
  expect pick_parents(heard.map(wire => retell(manner, wire)), heard) == [0, 1]
}

test "from every balcony, five families can be told apart and followed all the way back" {
  set_time_limit(120s)
  tales = families(each(0..balconies.size))
  for family, tale in tales {
    for hop in 1..tale.tellings.size {
      lineup = tales.map(other => other.tellings[min(hop, other.tellings.size) - 1].wire)
      expect pick_parents([tale.tellings[hop].wire], lineup) == [family]
    }
  }
}

test "every resident alters the shape, and it comes home less like the mark than it set out" {
  set_time_limit(120s)
  for tale in families(each(0..balconies.size)) {
    wires = tale.tellings.map(telling => telling.wire)
    for hop in 1..wires.size { expect unlikeness(wires[hop - 1], wires[hop]) > 0.02 }
    expect unlikeness(wires[0], wires[wires.size - 1]) > unlikeness(wires[0], wires[1])
  }
}

test "a ruled line is exaggerated even if the pen slipped back along it at the end" {
  heard = through([(0, 0), (0, 50), (0, 44)])
  expect Manner.all.filter(manner => unlikeness(heard, retell(manner, heard)) <= 0.02) == []
}

// How far a wire strays from the straight line through its two most distant points, for a span
// of 1.
fn thickness(wire: Wire) -> F64 {
  points = wire.scaled_to(1.0).points
  one_end = points.max_by(it => it.distance_to(points[0])) else panic("a wire has points")
  other_end = points.max_by(it => it.distance_to(one_end)) else panic("a wire has points")
  along = (other_end - one_end).unit()
  points.map(it => along.cross(it - one_end).abs()).max() else panic("a wire has points")
}

test "nobody passes on a straight line, at any slope and however the pen went to and fro on it" (
  stops: [i8; 3],
  eighths: u8,
  manner: Manner,
) {
  places = [0, 50].list() + stops.map(stop => Int(stop))
  heard = Wire(places.map(x => Point(F64(x), 0.0).rotated(F64(eighths) * math.pi / 8.0)))
  expect thickness(retell(manner, heard.scaled_to(50.0))) > 0.02
}
