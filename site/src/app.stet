import ./ui/stage { Stage }
import ./ui/transport { Transport }

view Page() {
  <main class="editor">
    <header class="top-bar"><h1>"Inkling"</h1></header>
    <section class="desk" aria-label="Card"><Stage/></section>
    <section class="track-panel" aria-label="Track"><Transport/></section>
  </main>
}
