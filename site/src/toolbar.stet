// The row of buttons under the picker.
import icons { Icon }
import ./focus { mark_id }
import ./game
import ./kept_results
import ./maker
import ./stage

live taught = game.rehearsal.lessons.size

pub view Toolbar() {
  <div class="toolbar">
    <Listen is_primary={not game.duet.is_matched()}/>
    <Tool name="Undo" icon={icons.undo_2} disabled={not game.can_undo} on.click={game.take_back()}/>
    <Tool
      name="Redo"
      icon={icons.redo_2}
      disabled={not game.can_redo}
      on.click={game.teach_again()}
    />
    <Tool
      name="Start over"
      icon={icons.rotate_ccw}
      disabled={@taught == 0}
      on.click={game.start_over()}
    />
    if game.encounter is none {
      <button
        class="ghost"
        on.click={
          maker.stop_teaching()
          Window.focus(mark_id)
        }
      >
        <Icon name={icons.pencil}/>"Back to the draft"
      </button>
    } else {
      <Tool
        name="Hint"
        icon={icons.lightbulb}
        disabled={game.duet.is_matched()}
        aria-busy={game.ask_for_hint.running}
        on.click={game.ask_for_hint()}
      />
    }
    <p class="tally">
      <b>{@taught.with_noun("lesson", "lessons")}</b>
      if game.encounter is some(encounter) { " · can be done in {encounter.reunion.pair.par()}" }
      if kept_results.best_here is some(best) { " · your best is {best}" }
    </p>
  </div>
}

pub view Listen(is_primary: Bool, ...button) {
  <button class="listen" class.primary={is_primary} on.click={game.toggle_listening()} ...>
    if stage.is_performing {
      <Icon name={icons.square}/>"Stop"
    } else {
      <Icon name={icons.play}/>"Listen"
    }
  </button>
}

// On a phone there's only room for the icon.
view Tool(name: Str, icon: icons.Drawing, ...button) {
  <button class="ghost tool" aria-label={name} ...>
    <Icon name={icon}/><span class="wide-only">{name}</span>
  </button>
}
