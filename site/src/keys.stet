// The keyboard's shortcuts.
import widgets/shortcuts { Command, Keys }
import ./game
import ./gesture { Gesture }
import ./lesson { Change }
import ./voyage

pub type Step = choose(Gesture) | teach(Change) | listen | undo | redo | hint

table letter(gesture: Gesture) -> Str {
  :bow     => "b"
  :clack   => "c"
  :sway    => "s"
  :flap    => "f"
  :moo     => "m"
  :whinny  => "n"
  :whistle => "w"
}

pub live commands = all_commands()

fn all_commands() -> List<Command<Step>> {
  choices = Gesture.all.map(it => {
    verb = if it.is_call { "Hear" } else { "Choose" }
    command(:choose(it), "{verb} {it.label}", letter(it))
  })

  additions =
    Gesture.all.map(it => command(:teach(:add(it)), "Add {it.label}", "shift+{letter(it)}"))
  choices + additions + [
    command(:teach(:drop), "Drop", "shift+d"),
    command(:listen, "Listen or stop", "l"),
    command(:undo, "Undo", "mod+z"),
    command(:redo, "Redo", "mod+shift+z"),
    command(:hint, "Hint", "h"),
  ]
}

fn command(id: Step, label: Str, keys: Str) -> Command<Step> {
  Command { id, label, keys: Keys.of(keys) else panic("{keys} isn't a shortcut") }
}

var listener = shortcuts.Listener()

pub fn press(key: KeyEvent) {
  if voyage.screen != :game { return }

  // The listener hears a held key's repeats too, so that the browser doesn't act on them.
  step = @listener.press(key, @commands) else return
  if key.repeat and step is not :undo | :redo { return }
  match step {
    :choose(gesture) => game.choose(gesture)
    :teach(change) => game.teach(game.lesson_with(change) else return)
    :listen => game.toggle_listening()
    :undo => game.take_back()
    :redo => game.teach_again()
    :hint => game.ask_for_hint()
  }
}
