// The keyboard's shortcuts.
import widgets/shortcuts { Command, Keys }
import ./draft
import ./duet { Bird }
import ./focus { mark_id }
import ./game
import ./gesture { Gesture }
import ./lesson { Change }
import ./maker
import ./voyage

pub type Step = choose(Gesture) | teach(Change) | listen | undo | redo | hint
pub type DraftStep = put(Gesture) | remove | move_by(Int) | move_to(Bird) | listen

table letter(gesture: Gesture) -> Str {
  :bow     => "b"
  :clack   => "c"
  :sway    => "s"
  :flap    => "f"
  :moo     => "m"
  :whinny  => "n"
  :whistle => "w"
}

pub live commands = all_commands()

fn all_commands() -> List<Command<Step>> {
  choices = Gesture.all.map(it => {
    verb = if it.is_call { "Hear" } else { "Choose" }
    command(Step.choose(it), "{verb} {it.label}", letter(it))
  })

  additions =
    Gesture.all.map(it => command(Step.teach(:add(it)), "Add {it.label}", "shift+{letter(it)}"))
  choices + additions + [
    command(Step.teach(:drop), "Drop", "shift+d"),
    command(Step.listen, "Listen or stop", "l"),
    command(Step.undo, "Undo", "mod+z"),
    command(Step.redo, "Redo", "mod+shift+z"),
    command(Step.hint, "Hint", "h"),
  ]
}

pub live draft_commands = all_draft_commands()

fn all_draft_commands() -> List<Command<DraftStep>> {
  Gesture.all.map(it => command(DraftStep.put(it), "Put in {it.label}", letter(it))) + [
    command(DraftStep.remove, "Remove", "backspace"),
    command(DraftStep.remove, "Remove", "delete"),
    command(DraftStep.move_by(-1), "Earlier beat", "left"),
    command(DraftStep.move_by(1), "Later beat", "right"),
    command(DraftStep.move_to(:upper), "Upper row", "up"),
    command(DraftStep.move_to(:lower), "Lower row", "down"),
    command(DraftStep.listen, "Listen or stop", "l"),
  ]
}

fn command<T>(take id: T, label: Str, keys: Str) -> Command<T> {
  Command { id, label, keys: Keys.of(keys) else panic("{keys} isn't a shortcut") }
}

var listener = shortcuts.Listener()

pub fn press(key: KeyEvent) {
  match voyage.screen {
    :game | :teaching => press_in_game(key)
    :editing => press_in_draft(key)
    :opening => {}
  }
}

fn press_in_draft(key: KeyEvent) {
  step = @listener.press(key, @draft_commands) else return
  if key.repeat { return }
  match step {
    :put(gesture) => maker.put(gesture)
    :remove => maker.remove()
    :move_by(beats) => maker.mark(maker.marked_bird, maker.marked_beat + beats)
    :move_to(bird) => maker.mark(bird, maker.marked_beat)
    :listen => return if maker.rows != draft.no_rows { game.toggle_listening() }
  }

  Window.focus(mark_id)
}

fn press_in_game(key: KeyEvent) {
  // The listener hears a held key's repeats too, so that the browser doesn't act on them.
  step = @listener.press(key, @commands) else return
  if key.repeat and step is not :undo | :redo { return }
  match step {
    :choose(gesture) => game.choose(gesture)
    :teach(change) => game.teach(game.lesson_with(change) else return)
    :listen => game.toggle_listening()
    :undo => game.take_back()
    :redo => game.teach_again()
    :hint => game.ask_for_hint()
  }
}
