import ./block { balconies }
import ./doodles { Doodle }
import ./helpers { waiting_rumor }
import ./tale { Tale }

fn moved(time: u32) -> SavedRumor { SavedRumor { ..waiting_rumor, runs: [time] } }

test "a merge puts this tab's work last, and keeps both versions of a rumor that both have moved" {
  base = Edition().revised([waiting_rumor], "first")
  merged = merge(base.revised([moved(900)], "first"), base.revised([moved(100)], "second"))
  expect merged.saved().rumors == [moved(900), moved(100)]
}

test "a line that's just like an earlier one is a rumor of its own" {
  base = Edition().revised([waiting_rumor], "first")
  merged = merge(
    base.revised([moved(900)], "first"),
    base.revised([waiting_rumor, waiting_rumor], "second"),
  )
  expect merged.saved().rumors == [moved(900), waiting_rumor]
}

test "two tabs that open an older version's picture agree on its rumors, even damaged ones" {
  saved = SavedEdition { rumors: [waiting_rumor, moved(999_999), waiting_rumor] }
  editions = ["first", "second"].map(author => {
    base = Edition().reading(saved, [], Picture())
    base.caught_up(saved, [], replay(saved.rumors), author).merged
  })

  expect merge(editions[0], editions[1]).saved().rumors == saved_rumors(replay(saved.rumors))
}

test "a spare that leaves out old rumors is used by any save that has heard of them" {
  base = Edition().revised([moved(1), moved(2), moved(3)], "first")
  whole = base.revised([moved(1), moved(3), moved(4), moved(5)], "first").saved()
  over = base.revised([moved(2), moved(3), moved(6)], "second")
  for left_out in 0..=4 {
    spare = Spare { ..Spare.of(whole), newest: whole.rumors[left_out..] }
    times = over.with_spares([spare]).saved().rumors.map(it => it.runs[0])
    expect times == if left_out <= 2 { [3, 4, 5, 6] } else { [2, 3, 6] }
  }
}

// One save, as the storage takes it. `removed` has the places in the log of the spares that it
// read.
data Write { saved: SavedEdition, removed: List<Int>, author: Text }

// It sees the first `heard` writes of the log, and its own.
data Tab { author: Text, base: Edition, picture: Picture, heard: Int }

// The picture, and the places of the spares.
fn view_of(log: [Write], heard: Int, author: Str) -> (SavedEdition, List<Int>) {
  var saved = SavedEdition {}, spares = List<Int>()
  for i, write in log {
    if i >= heard and write.author != author { continue }
    saved = write.saved
    spares = spares.filter(it => not write.removed.has(it)) + [i]
  }

  (saved, spares)
}

fn Tab.sync(edit self, edit log: List<Write>) {
  (saved, spares) = view_of(log, @heard, @author)
  now = @base.caught_up(saved, spares.map(it => Spare.of(log[it].saved)), @picture, @author)
  var merged = now.merged
  @base = now.base
  @picture = replay(merged.saved().rumors, known: @picture)
  if merged.saved().rumors == saved.rumors { return }
  _ = merged.next_stamp(@author)
  log.push(Write { saved: merged.saved(), removed: spares, author: @author })
  @base = merged
}

fn open_tab(author: Str, edit log: List<Write>) -> Tab {
  (saved, _) = view_of(log, log.size, author)
  picture = replay(saved.rumors)
  var tab = Tab { author, base: Edition().reading(saved, [], picture), picture, heard: log.size }
  tab.sync(edit log)
  tab
}

type TabIndex = Int where 0 <= it < 3
type Act = draw | hold | undo | clear | hear_one | hear_all | close_and_open

test "however late tabs hear of each other, the picture has all that was done and not taken back" (
  acts: [(TabIndex, Act); 24],
) {
  var log = List<Write>(), tabs = List<Tab>()
  for i in 0..3 { tabs.push(open_tab("tab {i}", edit log)) }

  // The model is one pile of rumors that all the tabs change at once. A tab's stamps only serve to
  // say which of them it's taking away.
  var pile = Map<Stamp, SavedRumor>()
  for turn, (index, act) in acts {
    edit tab = tabs[index]
    shown = tab.base.rumors.keys()
    match act {
      :draw => tab.picture.whisper(Tale(Doodle.curl.on(balconies[turn])))
      :hold => {
        tab.picture.set_off()
        tab.picture.creep(turn + 1)
      }
      :undo => tab.picture.undo()
      :clear => tab.picture = Picture()
      :hear_one => tab.heard = min(tab.heard + 1, log.size)
      :hear_all => tab.heard = log.size
      :close_and_open => tab = open_tab("tab {index} from turn {turn}", edit log)
    }

    after = saved_rumors(tab.picture)
    kept = match act {
      :hold | :undo => max(shown.size - 1, 0)
      :clear => 0
      else => shown.size
    }

    tab.sync(edit log)
    if act is :hear_one | :hear_all | :close_and_open { continue }
    for stamp in shown[kept..] { _ = pile.swap_remove(stamp) }
    if after.size > kept {
      pile[tab.base.rumors.keys().last() else panic("it was saved")] = after[kept]
    }

    // That's what would open if every tab were closed now.
    (saved, spares) = view_of(log, log.size, "nobody")
    stored =
      Edition().reading(saved, [], Picture()).with_spares(spares.map(it => Spare.of(log[it].saved)))
    expect sorted(stored.saved().rumors) == sorted(pile.values())
  }

  // The tabs come to agree, and then stop saving.
  for round in 0..3 {
    size = log.size
    for edit tab in tabs {
      tab.heard = size
      tab.sync(edit log)
    }

    expect round < 2 or log.size == size
  }

  for tab in tabs { expect tab.picture == tabs[0].picture }
  expect sorted(saved_rumors(tabs[0].picture)) == sorted(pile.values())
}

fn sorted(rumors: [SavedRumor]) -> List<SavedRumor> {
  rumors.sorted_by(it => (it.floor, it.bay, it.runs[..]))
}
