// The Raindrop Derby: two players flick drops at a misted window, and race them to the sill.
import ./pane_view { Glass }
import ./turn_view { Turn }

view Page() {
  <main class="derby dark">
    <h1>"The Raindrop Derby"</h1>
    <Glass/>
    <Turn/>
  </main>
}
