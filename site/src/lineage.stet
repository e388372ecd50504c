// Each rumor's copies in order and at one size, so that the family resemblance can be followed.
import ./picking { Place }
import ./rules/narration { describe }
import ./rules/picture { Rumor, hop_time }
import ./rules/residents { name_at }
import ./rules/wire { Wire }
import ./state

// Distances are rounded down to the last rail, so that this changes only when the copies do.
live families =
  state.session.shown().map(rumor => Rumor { tale: rumor.tale, distance: rumor.hops() * hop_time })

// An invitation changes a rumor's tale, but not these.
live portraits = @families.map(rumor => rumor.copies().list())

const newest_id = "newest-portrait"

pub view Lineage() {
  // An upright screen has room for only a few portraits.
  task show_newest {
    run while Window.matches_media("(max-aspect-ratio: 1)")
    restart on @portraits, Window.size()

    await next_draw()
    if not @families.is_empty() { Window.scroll_into_view(newest_id) }
  }

  // The key has the instructions start at their beginning, however far the portraits were scrolled.
  <section class="lineage" aria-label="Family resemblance" key={@families.is_empty()}>
    if @families.is_empty() { <Instructions/> }
    for i, rumor in reverse @families key i {
      <Family rumor={rumor} index={i} is_latest={i == @families.size - 1}/>
    }
  </section>
}

view Instructions() {
  <ol class="instructions">
    <li>
      <strong>"Whisper."</strong>" A line that you draw on a balcony stands up and grows legs."
    </li>
    <li>
      <strong>"Invite."</strong>
      " Tap a balcony, or press I on it, and the pencil guide will go that way."
    </li>
    <li>
      <strong>"Hold,"</strong>" and each neighbor adds something."
    </li>
    <li><strong>"Let go"</strong>" when you lose your nerve, or it will find its way home."</li>
  </ol>
}

// A portrait waits for the pointer to move. One that appears under a still mouse is entered too,
// and picking that out would hide the creature unasked.
view Family(rumor: Rumor, index: Int, is_latest: Bool) {
  <h2>"The rumor from {rumor.tale.mark.home.number()}"</h2>
  <ol class="family">
    for hop, telling in rumor.copies() key hop {
      place = Place { rumor: index, hop }
      <li id={if is_latest and hop == rumor.hops() { some(newest_id) } else { none }}>
        <button
          class="plain"
          aria-label={describe(rumor, hop)}
          on.pointermove={picking.pick_out(telling)}
          on.focus={picking.focus(place, telling)}
          on.click={picking.pick_out(telling)}
          on.pointerleave={picking.put_back()}
          on.blur={picking.blur(place, telling)}
        >
          <Portrait wire={telling.wire}/>
          <span>
            if hop == 0 { "You" } else { {name_at(telling.balcony)} }
          </span>
        </button>
      </li>
    }
  </ol>
}

pub view Portrait(wire: Wire) {
  points = wire.scaled_to(48.0).points.map(it => "{it.x.to_fixed(1)},{it.y.to_fixed(1)}")

  <svg viewBox="-30 -30 60 60" aria-hidden="true"><polyline points={points.join(" ")}/></svg>
}
