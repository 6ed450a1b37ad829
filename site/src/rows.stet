// The two dances, drawn as rows that zip together where they begin alike.
import ./duet { Bird }
import ./game
import ./stage
import ./token { Token }

live clash = game.duet.unison()

pub view Rows() {
  live unison = stage.set_aside else game.duet.unison()

  // Rows that are too long for the window keep the beat that matters in view. They only scroll once
  // their beats are at the least widths that rows.css gives them, which are the numbers here.
  task follow {
    restart on stage.beat, @unison

    beat = stage.beat else @unison
    Window.scroll("rows", max(23 * min(beat, @unison) + 38 * max(beat - @unison, 0) - 90, 0), 0)
  }

  <section class="rows" aria-label="The two dances">
    <div class="names" aria-hidden="true">
      for bird in Bird.all {
        <span class="name-{bird.name}">{game.reunion.name_of(bird)}</span>
      }
    </div>
    <div class="scroller" id="rows" tabindex="0">
      <div
        class="lanes"
        class.whole={@unison == game.duet.beats()}
        style.--beats={game.duet.beats()}
        style.--together={@unison}
      >
        if @unison > 0 {
          <div class="set-aside" aria-hidden="true"><span>"together"</span></div>
        }
        for bird in Bird.all { <Row bird={bird} unison={@unison}/> }
      </div>
    </div>
  </section>
}

view Row(bird: Bird, unison: Int) {
  <ol class="lane lane-{bird.name}" aria-label="{game.reunion.name_of(bird)}'s dance">
    for beat, gesture in game.duet.row(bird) key beat {
      <li
        class.together={beat < unison}
        class.clash={beat == unison and beat == @clash}
        class.sounding={stage.beat == beat}
        class.chosen={game.target == gesture}
      >
        // The picker has the same choices for the keyboard, in far fewer stops.
        <button class="plain" tabindex="-1" on.click={game.choose(gesture)}>
          <Token gesture={gesture}/>
        </button>
      </li>
    }
  </ol>
}
