// The picture as it's kept between visits. Only the marks and their steps are saved, since the
// residents will make the same of them again. That has to stay so in every later version, as
// keepsakes.tests checks.
import json { Json }
import ./block { balcony_in }
import ./geometry { Point }
import ./mark { Mark }
import ./picture { Picture }
import ./tale { Tale }

// `runs_before` is how many of the rumor's runs came before it.
pub data SavedInvitation { bay: Int, floor: Int, runs_before: Int }

// `deeds_before` is how many of the rumor's runs and invitations came before it.
pub data SavedWithdrawal { bay: Int, floor: Int, deeds_before: Int }

// `runs` has how long the button was held each time, in milliseconds.
pub data SavedRumor {
  bay: Int,
  floor: Int,
  line: List<(F64, F64)>,
  runs: List<u32>,
  invitations: List<SavedInvitation> = [],
  // These aren't among the invitations, where an older tab would refuse them and at once save over
  // them.
  withdrawals: List<SavedWithdrawal> = [],
}

// Names one version of a rumor, or one save. Each author numbers their own from 1.
pub data Stamp { author: Text, number: Int }

pub fn Stamp.is_among(self, heard: Map<Text, Int>) -> Bool {
  heard.get(@author) is some(latest) and @number <= latest
}

// `stamps` and `heard` are for merging, as edition.stet explains.
pub data Saved {
  rumors: List<SavedRumor> = [],
  stamps: List<Stamp> = [],
  heard: Map<Text, Int> = Map(),
}

pub Saved is Json

pub fn Saved.of(picture: Picture) -> Saved {
  rumors = picture.rumors.map(rumor => {
    mark = rumor.tale.mark
    var runs = List<u32>(), invitations = List<SavedInvitation>()
    var withdrawals = List<SavedWithdrawal>()
    for i, step in rumor.steps {
      match step.deed {
        :run =>
          runs.push(u32((rumor.steps.get(i + 1)?.distance else rumor.distance) - step.distance))
        :invitation(guest) => invitations.push(SavedInvitation {
          bay: guest.bay,
          floor: guest.floor,
          runs_before: runs.size,
        })
        :withdrawal(guest) => withdrawals.push(SavedWithdrawal {
          bay: guest.bay,
          floor: guest.floor,
          deeds_before: runs.size + invitations.size,
        })
      }
    }

    SavedRumor {
      bay: mark.home.bay,
      floor: mark.home.floor,
      line: mark.line.points.map(point => (point.x, point.y)),
      runs,
      invitations,
      withdrawals,
    }
  })

  Saved { rumors }
}

// Does it all again, so Undo still works afterward. A mark that nobody could have drawn is left
// out, and so is a guest that nobody could have invited or withdrawn. Replaying is slow, so a
// rumor that's in `known` is taken from there.
pub fn Saved.replay(self, known: Picture = Picture()) -> Picture {
  ready = Saved.of(known).rumors
  var picture = Picture()
  for rumor in @rumors {
    if ready.find(rumor) is some(i) {
      picture.add_from(known, i)
      continue
    }

    home = balcony_in(rumor.bay, rumor.floor) else continue
    mark = Mark.of(home, rumor.line.map(((x, y)) => Point(x, y))) else continue
    picture.whisper(Tale(mark))
    var deeds = 0
    for run in 0..=rumor.runs.size {
      for it in rumor.invitations.filter(it => it.runs_before == run) {
        if balcony_in(it.bay, it.floor) is some(guest) {
          picture.invite(guest) catch _ {}
        }

        deeds += 1
        withdraw_after(deeds, rumor.withdrawals, edit picture)
      }

      time = rumor.runs.get(run) else break
      picture.set_off()
      picture.creep(time)
      deeds += 1
      withdraw_after(deeds, rumor.withdrawals, edit picture)
    }
  }

  picture
}

fn withdraw_after(deeds: Int, withdrawals: [SavedWithdrawal], edit picture: Picture) {
  for it in withdrawals {
    if it.deeds_before == deeds and balcony_in(it.bay, it.floor) is some(guest) {
      picture.withdraw(guest)
    }
  }
}
