import ./shapes { blip, knot, straight, through, wobble }

fn even(wire: Wire) -> Wire { wire.resampled(600) }

fn sharpest_turn(wire: Wire) -> F64 {
  line = even(wire)
  List.filled_by(600, i => line.turn_at(i, 4).abs()).max() else 0.0
}

fn tallness(wire: Wire) -> F64 { wire.bounds().height() / wire.bounds().width() }

// A peak is a sharp turn to the right.
fn peak_count(wire: Wire) -> Int {
  line = wire.simplified(0.5)
  List.filled_by(line.points.size, i => line.turn_at(i, 1)).count(turn => turn > 1.5)
}

test "sharpening turns a gentle crest into a point" {
  expect sharpest_turn(wobble()) < 0.1
  expect sharpest_turn(retell(:sharpen, wobble())) > 1.4
}

test "swelling gives a loop more of the wire" {
  // The loop is 40 of the knot's 91 units, and 64 of 115 when it's 1.6 times the size.
  [found] = loops(even(retell(:swell, knot()))) else panic("the loop should survive")
  expect (F64(found.to - found.from) / 600.0).is_near(64.0 / 115.0, 0.03)
}

test "swelling makes a bulge where there's no loop" {
  expect tallness(retell(:swell, blip())) > 2.0 * tallness(blip())
}

test "repeating one peak twice makes three" {
  expect peak_count(blip()) == 1 and peak_count(retell(:repeat, blip())) == 3
}

test "a hook ends by heading back the way that it came" {
  [before, end] = retell(:hook, wobble()).points.last_items(2) else panic("a wire has two points")
  expect end.x < before.x
}

test "a tall tale is taller, and a deepened wobble is deeper" {
  expect tallness(retell(:heighten, knot())) > 1.3 * tallness(knot())
  expect tallness(retell(:deepen, blip())) > 1.8 * tallness(blip())
}

test "a barb has a point that nearly doubles back" {
  expect sharpest_turn(retell(:barb, wobble())) > 2.3
}

test "embroidering adds one loop" { expect loops(even(retell(:embroider, blip()))).size == 1 }

test "twisting turns the middle one way and the ends the other" {
  (heard, told) = (even(wobble()), even(retell(:twist, wobble())))
  expect chord(heard, 270).angle_to(chord(told, 270)) < -0.4
  expect chord(heard, 0).angle_to(chord(told, 0)) > 0.2
}

test "no two manners tell a story alike, even if it's a straight line" {
  line = each(wobble(), straight())
  told = Manner.all.map(manner => retell(manner, line))
  for i in 0..told.size {
    for j in 0..i { expect told[i] != told[j] }
  }
}

test "any line grows at each retelling, up to the limit" (
  zigzag: [(i8, i8); 5],
  order: [Manner; 4],
) {
  var wire = through([(0, 0), (9, 2)] + zigzag.map(((x, y)) => (Int(x), Int(y))))
  for manner in order {
    told = retell(manner, wire)
    expect told.points.all(point => point.x.is_finite() and point.y.is_finite())
    expect wire.span() < told.span() <= largest_span
    wire = told
  }
}
