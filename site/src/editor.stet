// The maker's screen: the draft's rows, its verdict, and the controls that change it.
import ./duet { Bird }
import ./link { longest_row }
import ./maker
import ./picker { Palette }
import ./share { Share }
import ./stage
import ./token { Token }
import ./toolbar { DraftToolbar }
import ./words

// The id of the marked place's button.
pub const mark_id = "mark"

pub view Editor() {
  <section class="draft" aria-label="Your draft">
    for bird in Bird.all {
      <span class="name name-{bird.name}" aria-hidden="true">{maker.stand_ins.name_of(bird)}</span>
      <ol class="places places-{bird.name}" aria-label="The {bird.name} row">
        for beat in 0..longest_row { <Spot bird={bird} beat={beat}/> }
      </ol>
    }
  </section>
  <div class="narration">
    <p class="commentary" class.stuck={maker.verdict is :dead_end(_)} role="status">
      {words.for_verdict(maker.stand_ins, maker.verdict)}
    </p>
    <p class="tip">"Press any place in either row to work there."</p>
  </div>
  <Palette/>
  <DraftToolbar/>
  if maker.verdict is :solved(solved) { <Share solved={solved}/> }
}

// All twelve places are drawn, so that nothing moves as a row grows. Any empty one marks its end.
view Spot(bird: Bird, beat: Size) {
  live gesture = maker.rows.row(bird).get(beat)
  live is_marked = maker.marked_bird == bird and maker.marked_beat == beat
  live is_end = beat == maker.rows.row(bird).size

  <li class.sounding={stage.beat == beat} aria-hidden={@gesture is none and not @is_end}>
    // The arrow keys move the mark, so it's the only tab stop.
    <button
      class="plain"
      class.vacant={@gesture is none}
      id={if @is_marked { mark_id } else { none }}
      tabindex={if @is_marked { 0 } else { -1 }}
      aria-current={@is_marked}
      aria-label={
        if @gesture is some(it) {
          "{it.label}, beat {beat + 1} of the {bird.name} row"
        } else if @is_end {
          "End of the {bird.name} row"
        } else {
          "Empty"
        }
      }
      on.click={
        maker.mark(bird, beat)
        Window.focus(mark_id)
      }
    >
      if @gesture is some(it) { <Token gesture={it}/> } else if @is_end { "+" }
    </button>
  </li>
}
