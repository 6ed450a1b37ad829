import ./game
import ./picker { Picker }
import ./rows { Rows }

view Page() {
  <div class="page dark">
    <main>
      <h1>"The Albatross Duet"</h1>
      <Rows/>
      <p class="commentary" role="status">{game.commentary}</p>
      if not game.duet.is_matched() { <Picker/> }
    </main>
  </div>
}
