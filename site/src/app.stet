import widgets/toasts
import ./controls { Controls }
import ./easel { Easel }
import ./lineage { Lineage }

view Page() {
  <main class="light">
    <header>
      <h1>"By the Ninth Balcony"</h1>
      <p>"Draw a small mark, and see what the neighbors make of it."</p>
    </header>
    <Easel/>
    <Controls/>
    <Lineage/>
    <toasts.ToastList/>
  </main>
}
