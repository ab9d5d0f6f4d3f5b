import ./news { News }
import ./notebook { Notebook }
import ./stage { Stage }

view Page() {
  <main class="light">
    <header class="masthead">
      <h1><small>"The Shrinking"</small>" Pencil Duel"</h1>
    </header>
    <News/>
    <Stage/>
    <Notebook/>
  </main>
}
