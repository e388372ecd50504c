import ./block { Balcony, balconies }
import ./doodles { Doodle }
import ./helpers { any_flat, as_json, flat, opened, waiting_rumor }
import ./picture { Deed }

test "a picture comes back from JSON exactly" (rumors: [(Doodle, List<u16>); 2]) {
  var picture = Picture()
  for bay, (doodle, runs) in rumors {
    picture.whisper(Tale(doodle.on(Balcony { bay, floor: 4 })))
    for time in runs {
      picture.set_off()
      picture.creep(time)
    }
  }

  expect opened(as_json(picture)) == picture
}

type Move = run(u16) | invite(u8) | withdraw(u8)

test "so does a steered one, with each invitation and withdrawal in its place among the runs" (
  doodle: Doodle,
  home: u8,
  moves: [Move; 15],
) {
  var picture = Picture()
  picture.whisper(Tale(doodle.on(any_flat(home))))
  for move in moves {
    match move {
      :run(time) => {
        picture.set_off()
        picture.creep(time % 3000)
      }
      :invite(place) => picture.invite(any_flat(place)) catch _ { continue }
      :withdraw(place) => {
        guests = balconies.filter(it => picture.expects(it))
        if not guests.is_empty() { picture.withdraw(any_flat(place, among: guests)) }
      }
    }
  }

  expect opened(as_json(picture)) == picture
}

test "damaged marks are left out, and a run that's too long ends at home" {
  good = SavedRumor { ..waiting_rumor, runs: [999_999] }
  rumors = [SavedRumor { ..good, floor: 9 }, good, SavedRumor { ..good, line: [] }]
  expect replay(rumors).rumors.map(rumor => rumor.is_home()) == [true]
}

fn deeds_in(rumor: SavedRumor) -> List<Deed> {
  replay([rumor]).rumors[0].steps.map(step => step.deed)
}

test "damaged invitations are left out, and the rest are kept" {
  invitations = [(0, 9, 0), (0, 1, 0), (6, 4, 0), (1, 1, 7), (2, 2, 0)].map(
    ((bay, floor, runs_before)) => SavedInvitation { bay, floor, runs_before }
  )
  expect deeds_in(SavedRumor { ..waiting_rumor, runs: [100], invitations })
    == [Deed.invitation(flat("2C")), :run]
}

test "so are damaged withdrawals" {
  withdrawals = [(2, 2, 0), (0, 9, 1), (3, 3, 1), (2, 2, 7), (2, 2, 2), (2, 2, 2)].map(
    ((bay, floor, deeds_before)) => SavedWithdrawal { bay, floor, deeds_before }
  )
  invitations: List<SavedInvitation> = [SavedInvitation { bay: 2, floor: 2, runs_before: 0 }]
  rumor = SavedRumor { ..waiting_rumor, runs: [100], invitations, withdrawals }
  expect deeds_in(rumor) == [Deed.invitation(flat("2C")), :run, :withdrawal(flat("2C"))]
}

test "a withdrawal counts a damaged invitation before it, but not one that has no place" {
  invitations = [(0, 9, 0), (1, 1, 7), (2, 2, 0)].map(
    ((bay, floor, runs_before)) => SavedInvitation { bay, floor, runs_before }
  )
  withdrawals: List<SavedWithdrawal> = [SavedWithdrawal { bay: 2, floor: 2, deeds_before: 2 }]
  rumor = SavedRumor { ..waiting_rumor, runs: [100], invitations, withdrawals }
  expect deeds_in(rumor) == [Deed.invitation(flat("2C")), :withdrawal(flat("2C")), :run]
}
