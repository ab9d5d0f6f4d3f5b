import ./aiming
import ./news { News }
import ./notebook { Notebook }
import ./stage { Stage }

view Page() {
  <main class="light" on.keydown.escape={aiming.cancel()}>
    <header class="masthead">
      <h1><small>"The Shrinking"</small>" Pencil Duel"</h1>
    </header>
    <News/>
    <Stage/>
    <Notebook/>
  </main>
}
