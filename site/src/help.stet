import widgets/dialog { Dialog }
import widgets/shortcuts
import ./keyboard

pub view Help() {
  // The focus starts on Close, which would leave a short screen scrolled to the end.
  task show_top {
    await next_draw()
    Window.scroll("help", 0, 0)
  }

  <Dialog id="help" aria-label="How it works" on.close={keyboard.show_help(false)}>
    <h2>"How it works"</h2>
    <p>
      "Draw one line on a balcony. Then hold the red button or Space. It creeps for as long as you do."
    </p>
    <p>
      "A pencil guide shows the rest of its route, which sets off the way that your pen went. To invite a resident, tap their balcony, or choose it with the arrows and press I. Guests are numbered, and are visited in order."
    </p>
    <p>
      "To withdraw an invitation, tap a balcony that shows a guest's number, or choose it and press I. The other guests stay invited."
    </p>
    <p>
      "A route passes nine to fifteen neighbors, tells nobody twice and comes home. It's settled as far as the creature's rail, the one that it's making for, or the last guest. You can't invite home, anyone in that part, or anyone that no such route can reach."
    </p>
    <p>
      "A pen that rests after drawing a line stands it up, and holds the button too. Before it has drawn, a still pen only holds if you pressed it on the creature's balcony, or on either of the two that it's between. On any other, it waits until you draw."
    </p>
    <p>
      "Every resident exaggerates in one way, and always will. Point at a balcony to learn how, and to see the copy that they'd make if you invited them. On a phone, keep a finger on it for a second. Point at a small portrait to find that copy on the wall."
    </p>
    <p>"Undo takes back one hold, invitation or withdrawal at a time, and then the line itself."</p>
    <shortcuts.Sheet commands={keyboard.commands}/>
    <footer><button on.click={keyboard.show_help(false)}>"Close"</button></footer>
  </Dialog>
}
