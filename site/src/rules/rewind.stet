// Undo changes the picture at once. What's shown then walks backward until it has caught up.
import ./picture { Rumor, rise_time }

// How many times faster a creature retreats than it creeps, and lies down than it stands up.
const retreat_speed = 4
const sinking_speed = 2

// Plays the last of the shown rumors backward for this many milliseconds, toward the goal. It
// returns false if there was nothing left to take back.
pub fn step_back(edit shown: List<Rumor>, goal: [Rumor], time: Size) -> Bool {
  last = shown.size - 1
  edit rumor = shown.last() else return false
  end = goal.get(last)?.distance else -rise_time
  if rumor.distance > end {
    speed = if rumor.distance > 0 { retreat_speed } else { sinking_speed }
    rumor.distance = max(rumor.distance - speed * time, end)
    return true
  }

  if last < goal.size { return false }
  shown.truncate(last)
  true
}
