import ./block { Balcony }
import ./doodles { Doodle }

test "a picture comes back from JSON exactly" (rumors: [(Doodle, List<u16>); 2]) {
  var picture = Picture()
  for bay, (doodle, runs) in rumors {
    picture.whisper(Tale(doodle.on(Balcony { bay, floor: 4 })))
    for time in runs {
      picture.set_off()
      picture.creep(time)
    }
  }

  expect json.decode<Saved>(json.encode(Saved.of(picture))).replay() == picture
}

test "damaged marks are left out, and a run that's too long ends at home" {
  good = SavedRumor { bay: 0, floor: 1, line: [(9.0, -150.0), (50.0, -160.0)], runs: [999_999] }
  rumors = [SavedRumor { ..good, floor: 9 }, good, SavedRumor { ..good, line: [] }]
  expect Saved { rumors }.replay().rumors.map(rumor => rumor.is_home()) == [true]
}

test "a merge puts this tab's work last, and keeps both versions of a rumor that both have moved" {
  shared = SavedRumor { bay: 0, floor: 1, line: [(9.0, -150.0), (50.0, -160.0)], runs: [] }
  (near, far) = (SavedRumor { ..shared, runs: [100] }, SavedRumor { ..shared, runs: [900] })
  merged = merge(Saved { rumors: [shared] }, Saved { rumors: [near] }, Saved { rumors: [far] })
  expect merged.rumors == [far, near]
}
