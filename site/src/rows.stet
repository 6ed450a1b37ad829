// The two dances, drawn as rows that zip together where they begin alike.
import ./duet { Bird }
import ./game
import ./stage
import ./tiles { Tile }
import ./token { Token }

live clash = game.duet.unison()

pub view Rows() {
  live unison = stage.set_aside else game.duet.unison()
  live is_whole = @unison == game.duet.beats()

  <section class="rows" aria-label="The two dances">
    <div class="names" aria-hidden="true">
      for bird in Bird.all {
        <span class="name-{bird.name}">{game.couple.name_of(bird)}</span>
      }
    </div>
    <div class="frame">
      <div
        class="lanes"
        class.whole={@is_whole}
        style.--beats={game.duet.beats()}
        style.--together={@unison}
      >
        if @unison > 0 and not @is_whole {
          <span class="set-aside" aria-hidden="true">"together"</span>
        }
        for bird in Bird.all { <Row bird={bird} unison={@unison}/> }
      </div>
    </div>
  </section>
}

view Row(bird: Bird, unison: Int) {
  live drawn = if game.last_change is some((before, lesson)) {
    tiles.changed_by(lesson, before.row(bird))
  } else {
    tiles.unchanged(game.duet.row(bird))
  }

  // A new key for each lesson starts the tiles' animations afresh. So does one for each length,
  // where the tiles would otherwise be too wide for their line for a moment.
  <ol
    class="lane lane-{bird.name}"
    key={(game.rehearsal.lessons.size, game.duet.beats())}
    aria-label="{game.couple.name_of(bird)}'s dance"
  >
    for i, tile in @drawn key i {
      if tile.fate == :dropped {
        <li
          class="dropped"
          class.aside={tile.beat < unison}
          style.--gaps={i - tile.beat}
          aria-hidden="true"
        >
          <Token gesture={tile.gesture}/>
        </li>
      } else {
        <Beat tile={tile} unison={unison} gaps={i - tile.beat}/>
      }
    }
  </ol>
}

// `gaps` is how many tiles before this one have just been dropped.
view Beat(tile: Tile, unison: Int, gaps: Int) {
  live preview = if game.target == tile.gesture { game.considered?.change } else { none }

  <li
    class="beat"
    class.together={tile.beat < unison}
    class.last-together={tile.beat == unison - 1}
    class.clash={tile.beat == unison and unison == @clash}
    class.sounding={stage.beat == tile.beat}
    class.chosen={game.target == tile.gesture}
    class.added={tile.fate == :added}
    class.doomed={@preview == :drop}
    style.--gaps={gaps}
  >
    // The keyboard does the same by the gesture's letter, so this needn't be a tab stop.
    <button class="plain" tabindex="-1" on.click={game.choose(tile.gesture)}>
      <Token gesture={tile.gesture}/>
    </button>
    if @preview is some(:add(added)) {
      <span class="coming" aria-hidden="true"><Token gesture={added}/></span>
    }
  </li>
}
