// Undo changes the picture at once. What's shown then walks backward until it has caught up.
import ./picture { Rumor, go_alike, rise_time }

// How many times faster a creature retreats than it creeps, and lies down than it stands up.
const retreat_speed = 4
const sinking_speed = 2

// The same rumors, each at the same place with the same copies. Only the last's way ahead may
// differ.
pub spec fn look_alike(shown: [Rumor], goal: [Rumor]) -> Bool {
  shown.size == goal.size and every i in 0..goal.size {
    has_come_the_way_of(shown[i], goal[i], is_last: i == goal.size - 1)
      and shown[i].distance == goal[i].distance
  }
}

// Undo may have taken back an invitation that the last rumor's creature has gone on to follow.
spec fn has_come_the_way_of(shown: Rumor, goal: Rumor, is_last: Bool) -> Bool {
  identical(shown.tale, goal.tale)
    or (is_last and go_alike(shown.tale.value, goal.tale.value, goal.distance))
}

// What's shown is the goal, except that its last rumor may be further on, and others may follow.
pub spec fn leads_back(shown: [Rumor], goal: [Rumor]) -> Bool {
  shown.size >= goal.size and every i in 0..goal.size {
    has_come_the_way_of(shown[i], goal[i], is_last: i == goal.size - 1)
      and shown[i].distance >= goal[i].distance
      and (i == goal.size - 1 or shown[i].distance == goal[i].distance)
  }
}

// Nothing goes forward or jumps, and a rumor only vanishes once it's lying flat.
pub spec fn walks_back(was: [Rumor], now: [Rumor], time: Int) -> Bool {
  now.size <= was.size
    and every i in now.size..was.size { was[i].distance <= -rise_time }
    and every i in 0..now.size {
      has_come_the_way_of(was[i], now[i], is_last: i == now.size - 1)
        and was[i].distance - retreat_speed * time <= now[i].distance <= was[i].distance
    }
}

// A rumor has gone, or the last is nearer to lying flat. That can't go on forever.
pub spec fn is_nearer(was: [Rumor], now: [Rumor]) -> Bool {
  now.size < was.size
    or (now.size == was.size
      and now.size > 0
      and -rise_time <= now[now.size - 1].distance < was[now.size - 1].distance)
}

// Plays the last of the shown rumors backward for this many milliseconds, toward the goal. It
// returns false if there was nothing left to take back.
pub fn step_back(edit shown: List<Rumor>, goal: [Rumor], time: Size) -> Bool {
  proved require leads_back(shown, goal) and every rumor in goal { rumor.distance >= 0 }

  claim leads_back(shown, goal) and walks_back(old shown, shown, time)
  claim every i in 0..shown.size { identical(shown[i].tale, (old shown)[i].tale) }
  claim result == not look_alike(old shown, goal)
  claim if not result {
    identical(shown, old shown)
  } else {
    time == 0 or is_nearer(old shown, shown)
  }

  last = shown.size - 1
  edit rumor = shown.last() else return false
  end = goal.get(last)?.distance else -rise_time
  if rumor.distance > end {
    speed = if rumor.distance > 0 { retreat_speed } else { sinking_speed }
    rumor.distance = max(rumor.distance - speed * time, end)
    return true
  }

  if last < goal.size { return false }
  shown.truncate(last)
  true
}
