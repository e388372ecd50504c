import ./creature { creature_of }
import ./helpers { flat }
import ./shapes { mark_on, wobble }
import ./tale { Tale }

// A wobble is drawn toward the right, so it calls on 3D first.
const home = flat("3C")

fn reactions(bay: Int, distance: Int) -> List<Reaction> {
  var rumor = Rumor { tale: Frozen.of(Tale(mark_on(home, wobble()))) }
  rumor.distance = min(distance, rumor.full_distance())
  List.filled_by(30, tenth => {
    clock = 100.0 * F64(tenth)
    reaction_at(Balcony { bay, floor: 3 }, [rumor], creature_of(rumor, clock), clock)
  })
}

test "a blind is still until the creature approaches, and then opens and shuts" {
  expect reactions(4, 0).all(it => it.peek == 0.0)
  expect reactions(4, 900).any(it => it.peek > 0.6) and reactions(4, 900).any(it => it.peek == 0.0)
}

test "the neighbors on both sides lean toward it" {
  expect reactions(1, 0)[0].lean > 0.1 and reactions(3, 0)[0].lean < -0.1
}

test "only the resident who's retelling it waves" {
  expect reactions(3, 1150)[0].alarm > 0.9
  expect reactions(3, 500)[0].alarm == 0.0 and reactions(2, 1150)[0].alarm == 0.0
}

test "its first teller is aghast when it comes home" {
  expect reactions(2, 99_000)[0] == Reaction { alarm: 1.0 }
  expect reactions(3, 99_000)[0] == Reaction {}
}
