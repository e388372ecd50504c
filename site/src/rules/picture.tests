import ./block { Balcony }
import ./helpers { picture_of }
import ./shapes { mark_on, wobble }

fn tale_from(bay: Int) -> Tale { Tale(mark_on(Balcony { bay, floor: 2 }, wobble())) }

test "a copy is left on reaching each rail, and no sooner" {
  for (time, count) in [(0, 1), (1399, 1), (1400, 2), (9 * 1400, 10)] {
    expect picture_of(tale_from(1), time).rumors[0].copies().size == count
  }
}

test "a rumor stops when it comes home" {
  picture = picture_of(tale_from(1), 1_000_000)
  expect not picture.has_creature()
  expect picture.rumors[0].copies().last()?.balcony.number() == "2B"
}

test "Undo goes back through every run and every mark" (steps: [u16?; 8]) {
  var picture = Picture(), history = List<Picture>()
  for i, step in steps {
    history.push(picture)
    if step is some(time) and picture.has_creature() {
      picture.set_off()
      picture.creep(time)
      picture.creep(700)
    } else {
      picture.whisper(tale_from(i % 7))
    }
  }

  for before in reverse history {
    picture.undo()
    expect picture == before
  }

  picture.undo()
  expect picture == Picture()
}
