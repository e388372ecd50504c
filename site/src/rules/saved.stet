// The picture as it's kept between visits. Only the marks and their steps are saved, since the
// residents will make the same of them again. That has to stay so in every later version, as
// keepsakes.tests checks.
import ./block { Balcony, balcony_in }
import ./geometry { Point }
import ./mark { Mark }
import ./picture { Picture, Rumor }
import ./tale { Tale }

// `runs_before` is how many of the rumor's runs came before it.
pub data SavedInvitation { bay: Int, floor: Int, runs_before: Int }

// `deeds_before` is how many of the rumor's runs and invitations came before it.
pub data SavedWithdrawal { bay: Int, floor: Int, deeds_before: Int }

// `runs` has how long the button was held each time, in milliseconds.
pub data SavedRumor {
  bay: Int,
  floor: Int,
  line: List<(F64, F64)>,
  runs: List<u32>,
  invitations: List<SavedInvitation> = [],
  // These aren't among the invitations, where an older tab would refuse them and at once save over
  // them.
  withdrawals: List<SavedWithdrawal> = [],
}

pub fn saved_rumors(picture: Picture) -> List<SavedRumor> {
  picture.rumors.map(rumor => SavedRumor.of(rumor))
}

fn SavedRumor.of(rumor: Rumor) -> SavedRumor {
  var runs = List<u32>(), invitations = List<SavedInvitation>()
  var withdrawals = List<SavedWithdrawal>()
  for i, step in rumor.steps {
    match step.deed {
      :run => runs.push(u32((rumor.steps.get(i + 1)?.distance else rumor.distance) - step.distance))
      :invitation(guest) => invitations.push(SavedInvitation {
        bay: guest.bay,
        floor: guest.floor,
        runs_before: runs.size,
      })
      :withdrawal(guest) => withdrawals.push(SavedWithdrawal {
        bay: guest.bay,
        floor: guest.floor,
        deeds_before: runs.size + invitations.size,
      })
    }
  }

  mark = rumor.tale.mark
  SavedRumor {
    bay: mark.home.bay,
    floor: mark.home.floor,
    line: mark.line.points.map(point => (point.x, point.y)),
    runs,
    invitations,
    withdrawals,
  }
}

// This is none for a mark that nobody could have drawn.
fn SavedRumor.mark(self) -> Mark? {
  Mark.of(try balcony_in(@bay, @floor), @line.map(((x, y)) => Point(x, y)))
}

// A guest is none if there's no such balcony. That step does nothing, but later ones count it.
type SavedStep = run(time: u32) | invitation(guest: Balcony?) | withdrawal(guest: Balcony?)

// Its steps in the order that they were taken. The invitations go among the runs, and the
// withdrawals among both.
fn SavedRumor.steps(self) -> List<SavedStep> {
  runs = @runs.map(time => SavedStep.run(time))
  invitations =
    @invitations.map(it => (it.runs_before, SavedStep.invitation(balcony_in(it.bay, it.floor))))
  withdrawals =
    @withdrawals.map(it => (it.deeds_before, SavedStep.withdrawal(balcony_in(it.bay, it.floor))))
  weave(withdrawals, among: weave(invitations, among: runs))
}

// Each extra step says how many of the others came before it. It's left out if that can't be so.
fn weave(extras: [(Int, SavedStep)], among: [SavedStep]) -> List<SavedStep> {
  var woven = List<SavedStep>()
  for count in 0..=among.size {
    for (steps_before, extra) in extras {
      if steps_before == count { woven.push(extra) }
    }

    if count < among.size { woven.push(among[count]) }
  }

  woven
}

// A guest that nobody could have invited or withdrawn is left out.
fn SavedStep.take_again(self, edit picture: Picture) {
  match self {
    :run(time) => {
      picture.set_off()
      picture.creep(time)
    }
    :invitation(some(guest)) => picture.invite(guest) catch _ {}
    :withdrawal(some(guest)) => picture.withdraw(guest)
    :invitation(none) | :withdrawal(none) => {}
  }
}

// Does it all again, so Undo still works afterward. That's slow, so a rumor that's in `known` is
// taken from there.
pub fn replay(rumors: [SavedRumor], known: Picture = Picture()) -> Picture {
  ready = saved_rumors(known)
  var picture = Picture()
  for rumor in rumors {
    if ready.find(rumor) is some(i) {
      picture.add_from(known, i)
    } else if rumor.mark() is some(mark) {
      picture.whisper(Tale(mark))
      for step in rumor.steps() { step.take_again(edit picture) }
    }
  }

  picture
}
