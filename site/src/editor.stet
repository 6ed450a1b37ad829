// The maker's screen: the draft's rows, its verdict, and the controls that change it.
import icons { Icon }
import ./draft
import ./duet { Bird }
import ./focus { mark_id, targets_id }
import ./gesture { Gesture }
import ./link { longest_row }
import ./maker
import ./share { Share }
import ./stage
import ./token { Token }
import ./toolbar { Listen }
import ./voyage
import ./words

pub view Editor() {
  <section class="draft" aria-label="Your draft">
    for bird in Bird.all {
      <span class="name name-{bird.name}" aria-hidden="true">{maker.stand_ins.name_of(bird)}</span>
      <ol class="places places-{bird.name}" aria-label="The {bird.name} row">
        for beat in 0..longest_row { <Spot bird={bird} beat={beat}/> }
      </ol>
    }
  </section>
  <div class="narration">
    <p class="commentary" class.stuck={maker.verdict is :dead_end(_)} role="status">
      {words.for_verdict(maker.stand_ins, maker.verdict)}
    </p>
    <p class="tip">"Press any place in either row to work there."</p>
  </div>
  <Palette/>
  <DraftToolbar/>
  if maker.verdict is :solved(solved) { <Share solved={solved}/> }
}

// All twelve places are drawn, so that nothing moves as a row grows. Any empty one marks its end.
view Spot(bird: Bird, beat: Size) {
  live gesture = maker.rows.row(bird).get(beat)
  live is_marked = maker.marked_bird == bird and maker.marked_beat == beat
  live is_end = beat == maker.rows.row(bird).size

  <li class.sounding={stage.beat == beat} aria-hidden={@gesture is none and not @is_end}>
    // The arrow keys move the mark, so it's the only tab stop.
    <button
      class="plain"
      class.vacant={@gesture is none}
      id={if @is_marked { mark_id } else { none }}
      tabindex={if @is_marked { 0 } else { -1 }}
      aria-current={@is_marked}
      aria-label={
        if @gesture is some(it) {
          "{it.label}, beat {beat + 1} of the {bird.name} row"
        } else if @is_end {
          "End of the {bird.name} row"
        } else {
          "Empty"
        }
      }
      on.click={
        maker.mark(bird, beat)
        Window.focus(mark_id)
      }
    >
      if @gesture is some(it) { <Token gesture={it}/> } else if @is_end { "+" }
    </button>
  </li>
}

// A button that's disabled by its own press leaves the keyboard at the mark.
view Palette() {
  <section class="picker palette" aria-label="Change the draft">
    <fieldset class="next">
      <legend>
        if maker.is_full {
          "The {maker.marked_bird.name} row is full at {longest_row}"
        } else if maker.marked_gesture is some(marked) {
          "Put one before the marked {marked.label}"
        } else {
          "Put a gesture in the {maker.marked_bird.name} row"
        }
      </legend>
      for gesture in Gesture.all {
        <button
          class="plain choice"
          aria-label="Put in {gesture.label}"
          disabled={maker.is_full}
          on.click={
            maker.put(gesture)
            if maker.is_full { Window.focus(mark_id) }
          }
        >
          <Token gesture={gesture}/>
        </button>
      }
      <button
        class="plain choice"
        aria-label={if maker.removable is some(it) { "Remove {it.label}" } else { "Remove" }}
        disabled={maker.removable is none}
        on.click={
          maker.remove()
          if maker.removable is none { Window.focus(mark_id) }
        }
      >
        <span class="drop"><Icon name={icons.x}/>"Remove"</span>
      </button>
    </fieldset>
  </section>
}

view DraftToolbar() {
  live is_blank = maker.rows == draft.no_rows

  <div class="toolbar">
    <Listen is_primary={false} disabled={@is_blank}/>
    if voyage.origin is some(origin) {
      <button class="ghost" on.click={maker.start_from(origin.opening())}>
        <Icon name={icons.download}/>"Copy in {origin.mention()}"
      </button>
    }
    <button class="ghost" disabled={@is_blank} on.click={maker.start_from(draft.no_rows)}>
      <Icon name={icons.eraser}/>"Clear"
    </button>
    if maker.can_teach {
      <button
        class="teach"
        class.primary={maker.verdict == :not_found}
        on.click={
          maker.start_teaching()
          Window.focus(targets_id)
        }
      >
        "Teach it myself"
      </button>
    }
  </div>
}
