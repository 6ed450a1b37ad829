// The controls with which a lesson is put together: first a gesture, and then what happens to it.
import icons { Icon }
import ./focus { targets_id }
import ./game
import ./lesson { Change }
import ./token { Token }
import ./words

// The buttons stay where they are for the whole game, even once their gesture has been dropped.
live repertoire = game.rehearsal.opening.repertoire()

pub view Picker() {
  <section class="picker" aria-label="Teach a lesson">
    <Targets/>
    <Changes/>
  </section>
}

view Targets() {
  <fieldset id={targets_id} tabindex="-1" class.next={game.target is none}>
    <legend><b>"1"</b>"Choose a gesture"</legend>
    for gesture in @repertoire if not gesture.is_call {
      <button
        class="plain choice"
        aria-label="Choose {gesture.label}"
        aria-pressed={game.target == gesture}
        disabled={not game.duet.has(gesture)}
        on.click={game.choose(gesture)}
      >
        <Token gesture={gesture}/>
      </button>
    }
  </fieldset>
}

view Changes() {
  live every_target = if game.target is some(target) { "every {target.label}" } else { "it" }

  <fieldset class.next={game.target is not none}>
    <legend><b>"2"</b>"Add one before {@every_target}, or drop it"</legend>
    for gesture in @repertoire {
      <ChangeButton change={:add(gesture)} name="Add {gesture.label}">
        <Token gesture={gesture}/>
      </ChangeButton>
    }
    <ChangeButton change={:drop} name="Drop">
      <span class="drop"><Icon name={icons.x}/>"Drop"</span>
    </ChangeButton>
  </fieldset>
}

// Until there's a lesson for the button to teach, it's disabled and just has its `name`.
view ChangeButton(change: Change, name: Str, children: view()) {
  live lesson = game.lesson_with(change)

  fn teach() {
    game.teach(@lesson else return)

    // A drop disables this button, which would leave the keyboard nowhere.
    if change == :drop and not game.duet.is_matched() { Window.focus(targets_id) }
  }

  <button
    class="plain choice"
    aria-label={if @lesson is some(lesson) { words.for_lesson(lesson) } else { name }}
    class.suggested={@lesson is not none and @lesson == game.suggested}
    disabled={@lesson is none}
    on.click={teach()}
    on.pointerenter={game.consider(change)}
    on.pointerleave={game.consider(none)}
    on.focus={game.consider(change)}
    on.blur={game.consider(none)}
  >
    children()
  </button>
}
