import icons { Icon }
import ./game
import ./picker { Picker }
import ./rows { Rows }
import ./scene { Scene }
import ./speaker { Speaker, WebAudio }
import ./stage
import ./toolbar { LessonLog, Toolbar }

with Speaker = WebAudio {}

view Page() {
  <div class="page dark">
    <Masthead/>
    <Scene/>
    <main>
      <Rows/>
      <Commentary/>
      if not game.duet.is_matched() { <Picker/> }
      <Toolbar/>
      <LessonLog/>
    </main>
  </div>
}

view Masthead() {
  <header class="masthead">
    <h1>"The Albatross Duet"</h1>
    <button
      class="ghost icon"
      aria-label="Sound"
      aria-pressed={stage.is_sound_on}
      on.click={stage.toggle_sound()}
    >
      <Icon name={if stage.is_sound_on { icons.volume_2 } else { icons.volume_x }}/>
    </button>
  </header>
}

view Commentary() {
  <div class="narration">
    <p class="commentary" class.stuck={game.is_stuck} role="status">{game.commentary}</p>
    if game.is_stuck {
      <p class="tip">"No lessons can match them from here. Undo, or start over."</p>
    } else if game.reunion.tip is some(tip) and not game.duet.is_matched() {
      <p class="tip">{tip}</p>
    }
  </div>
}
