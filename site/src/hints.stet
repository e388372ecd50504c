// A hint says why a press has just come to nothing, or a guest has been refused. It takes the
// sentence's place, where it covers nothing. It goes after five seconds, when another replaces it,
// or when state.stet dismisses it because something else has been done.

var latest = ""
pub live hint: Text? = if show.running { @latest } else { none }

pub action show(text: Text) {
  restart if running

  @latest = text
  await sleep(5s)
}

pub fn dismiss() { show.stop() }
