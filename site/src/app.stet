import widgets/dialog
import widgets/toasts
import ./controls { Controls }
import ./download
import ./easel { Easel }
import ./help { Help }
import ./keyboard
import ./lineage { Lineage }
import ./saving  // Nothing calls it, but its task starts with the page.
import ./state

// Clear can't be undone, so no handler does it without a yes.
claim before state.clear() { dialog.confirm returned true }

// A toast covers the balconies on a small screen, so it's only for a picture that wasn't saved.
claim never uses toasts.show except [download.download_picture]

view Page() {
  <main class="light" on.keydown={keyboard.key_down(event)} on.keyup={keyboard.key_up(event)}>
    <header>
      <h1>"By the Ninth Balcony"</h1>
      <p>"Draw a small mark, and see what the neighbors make of it."</p>
    </header>
    <Easel/>
    <Controls/>
    <Lineage/>
    if keyboard.shows_help { <Help/> }
    <dialog.ConfirmDialog/>
    <toasts.ToastList/>
  </main>
}
