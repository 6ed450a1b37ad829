// Plays notes through the browser. It's a port so that a test can hear what the page plays.
import browser
import ./mixer { Mixer }
import ./music { Note }

pub port Speaker {
  // The notes' times count from now.
  play(notes: [Note])

  // Fades out everything that's sounding or still to come.
  hush()
}

pub data WebAudio {}

pub WebAudio is Speaker {
  fn play(self, notes: [Note]) { play_aloud(notes) }
  fn hush(self) { fade_out() }
}

// A browser allows sound only after a click or a key press, so this is made for the first note.
var output: Mixer? = none

fn play_aloud(notes: [Note]) {
  if @output is none and window.supports("AudioContext") { @output = Mixer() }
  if edit @output is some(mixer) { mixer.play(notes) }
  wake()
}

// A phone suspends the sound for a call or a locked screen, and doesn't always bring it back.
action wake() {
  overlap if running

  context = @output?.context else return
  if context.state == :running { return }
  await context.resume() catch _ { return }  // It's tried again with the next note.
}

fn fade_out() {
  if edit @output is some(mixer) { mixer.hush() }
}
