// The sentence and the buttons.
import icons { Icon }
import widgets/dialog
import ./download { download_picture }
import ./hints
import ./keyboard
import ./pointing
import ./rules/narration { narrate }
import ./state

fn ask_to_clear() {
  is_sure = await dialog.confirm(
    "Clear every rumor off the block?",
    detail: "This can't be undone.",
    accept: "Hush it all up",
    decline: "Keep them",
    is_destructive: true,
  )
  if is_sure { state.clear() }
}

pub view Controls() {
  live sentence = narrate(state.session, hint: hints.hint)
  live is_blank = state.session.picture.rumors.is_empty()

  <section class="controls" aria-label="Controls">
    <p class="narration" role="status">{@sentence}</p>
    <HoldButton/>
    <div class="tools">
      <button class="ghost" disabled={@is_blank} on.click={state.undo()}>
        <Icon name={icons.undo_2}/>"Undo"
      </button>
      <button class="ghost" on.click={state.doodle(pointing.chosen)}>
        <Icon name={icons.pencil}/>"Doodle"
      </button>
      <button class="ghost" disabled={@is_blank} on.click={await ask_to_clear()}>
        <Icon name={icons.eraser}/>"Clear"
      </button>
      <button
        class="ghost"
        disabled={@is_blank}
        on.click={await download_picture(state.session.picture)}
      >
        <Icon name={icons.download}/>"Save"
      </button>
      <button class="ghost" on.click={keyboard.show_help(true)}>
        <Icon name={icons.info}/>"Help"
      </button>
    </div>
  </section>
}

// It's never really disabled, since it has to hear that it's let go after the creature gets home.
// The empty on.pointermove makes it follow a pointer that slides off it.
view HoldButton() {
  <button
    class="hold"
    class.held={not state.session.grips.is_empty()}
    aria-disabled={not state.session.picture.has_creature()}
    on.pointerdown={if event.button == 0 { state.hold(:pointer(event.id)) }}
    on.pointermove={}
    on.pointerup={state.let_go(:pointer(event.id))}
    on.pointercancel={state.let_go(:pointer(event.id))}
    on.keydown.enter={keyboard.hold_by_key(event)}
    on.contextmenu.prevent={}
  >
    "Hold to let it spread"
  </button>
}
