import icons { Icon }
import ./game
import ./picker { Picker }
import ./rows { Rows }
import ./scene { Scene }
import ./speaker { Speaker, WebAudio }
import ./stage
import ./toolbar { Toolbar }

with Speaker = WebAudio {}

view Page() {
  <div class="page dark">
    <Masthead/>
    <Scene/>
    <main>
      <Rows/>
      <p class="commentary" role="status">{game.commentary}</p>
      if not game.duet.is_matched() { <Picker/> }
      <Toolbar/>
    </main>
  </div>
}

view Masthead() {
  <header class="masthead">
    <h1>"The Albatross Duet"</h1>
    <button
      class="ghost icon"
      aria-label="Sound"
      aria-pressed={stage.is_sound_on}
      on.click={stage.toggle_sound()}
    >
      <Icon name={if stage.is_sound_on { icons.volume_2 } else { icons.volume_x }}/>
    </button>
  </header>
}
