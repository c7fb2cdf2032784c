import ./dock { Dock }
import ./stage { Stage }

view Page() {
  <main class="dark">
    <div class="play">
      <div class="window"><Stage/></div>
      <Dock/>
    </div>
  </main>
}
