import ./game
import ./picker { Picker }
import ./rows { Rows }
import ./scene { Scene }

view Page() {
  <div class="page dark">
    <header class="masthead"><h1>"The Albatross Duet"</h1></header>
    <Scene/>
    <main>
      <Rows/>
      <p class="commentary" role="status">{game.commentary}</p>
      if not game.duet.is_matched() { <Picker/> }
    </main>
  </div>
}
