// The two dances, drawn as rows that zip together where they begin alike.
import ./duet { Bird }
import ./game
import ./stage
import ./tiles { Tile }
import ./token { Token }

// The rows only scroll once their beats are as narrow as rows.css lets them be, in pixels.
const least_beat_width = 38
const least_aside_width = 23

live clash = game.duet.unison()

pub view Rows() {
  live unison = stage.set_aside else game.duet.unison()
  live is_whole = @unison == game.duet.beats()

  // Rows that are too long for the window keep the beat that matters in view.
  task follow {
    restart on stage.beat, @unison, game.duet

    beat = stage.beat else @unison
    aside = if @is_whole { 0 } else { min(beat, @unison) }
    left = aside * least_aside_width + (beat - aside) * least_beat_width
    Window.scroll("rows", max(left - 2 * least_beat_width, 0), 0)
  }

  <section class="rows" aria-label="The two dances">
    <div class="names" aria-hidden="true">
      for bird in Bird.all {
        <span class="name-{bird.name}">{game.reunion.name_of(bird)}</span>
      }
    </div>
    <div class="scroller" id="rows" tabindex="0">
      <div
        class="lanes"
        class.whole={@is_whole}
        style.--beats={game.duet.beats()}
        style.--together={@unison}
      >
        if @unison > 0 {
          <div class="set-aside" aria-hidden="true"><span>"together"</span></div>
        }
        for bird in Bird.all { <Row bird={bird} unison={@unison}/> }
      </div>
    </div>
  </section>
}

view Row(bird: Bird, unison: Int) {
  live drawn = if game.last_change is some((before, lesson)) {
    tiles.changed_by(lesson, before.row(bird))
  } else {
    tiles.unchanged(game.duet.row(bird))
  }

  // A new key for each lesson starts the tiles' animations afresh.
  <ol
    class="lane lane-{bird.name}"
    key={game.rehearsal.lessons.size}
    aria-label="{game.reunion.name_of(bird)}'s dance"
  >
    for i, tile in @drawn key i {
      if tile.fate == :dropped {
        <li class="dropped" class.aside={tile.beat < unison} aria-hidden="true">
          <Token gesture={tile.gesture}/>
        </li>
      } else {
        <Beat tile={tile} unison={unison}/>
      }
    }
  </ol>
}

view Beat(tile: Tile, unison: Int) {
  live preview = if game.target == tile.gesture { game.considered?.change } else { none }

  <li
    class="beat"
    class.together={tile.beat < unison}
    class.clash={tile.beat == unison and unison == @clash}
    class.sounding={stage.beat == tile.beat}
    class.chosen={game.target == tile.gesture}
    class.added={tile.fate == :added}
    class.doomed={@preview == :drop}
  >
    // The keyboard does the same by the gesture's letter, so this needn't be a tab stop.
    <button class="plain" tabindex="-1" on.click={game.choose(tile.gesture)}>
      <Token gesture={tile.gesture}/>
    </button>
    if @preview is some(:add(added)) {
      <span class="coming" aria-hidden="true"><Token gesture={added}/></span>
    }
  </li>
}
