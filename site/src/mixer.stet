// The Web Audio graph that the synthesized sounds are played through.
import browser
import ./music { Note, Voice }
import ./synth

// Notes go into `fader`, and from there to `room`, which adds the echo. `sounds` has each voice at
// each whole semitone that has been needed so far.
pub type Mixer {
  pub readonly context: AudioContext,
  room: GainNode,
  fader: GainNode,
  sounds: Map<(Voice, Int), AudioBuffer> = Map(),
}

pub fn Mixer.new() -> Mixer {
  context = AudioContext()
  limiter = DynamicsCompressorNode(context, threshold: -10, ratio: 8)
  limiter.connect(context.destination)

  room = GainNode(context, gain: 0.8)
  room.connect(limiter)
  echo = ConvolverNode(context, buffer: echo_buffer(context))
  room.connect(echo).connect(GainNode(context, gain: 0.35)).connect(limiter)

  fader = GainNode(context)
  fader.connect(room)
  Mixer { context, room, fader }
}

// A convolver only takes a buffer at its context's own rate.
fn echo_buffer(context: AudioContext) -> AudioBuffer {
  ears = [synth.echo(1), synth.echo(2)]
  buffer = context.create_buffer(2, ears[0].size, context.sample_rate)
  for ear, samples in ears { buffer.copy_to_channel(samples, ear) }
  buffer
}

pub fn Mixer.play(edit self, notes: [Note]) {
  // Making a sound takes a moment, so they're all made before the clock is read.
  var sources = List<AudioBufferSourceNode>()
  for note in notes { sources.push(@source_for(note)) }
  now = @context.current_time
  for i, source in sources { source.start(now + notes[i].at) }
}

fn Mixer.source_for(edit self, note: Note) -> AudioBufferSourceNode {
  semitone = note.pitch.round().to_int() else panic("a note has no pitch")
  cents = 100.0 * (note.pitch - F64(semitone))
  buffer = @sound(note.voice, semitone)
  source = AudioBufferSourceNode(@context, buffer: buffer, detune: cents)
  source.connect(StereoPannerNode(@context, pan: note.pan)).connect(@fader)
  source
}

fn Mixer.sound(edit self, voice: Voice, semitone: Int) -> AudioBuffer {
  if @sounds.get((voice, semitone)) is some(made) { return made }
  samples = synth.samples(voice, F64(semitone))
  buffer = @context.create_buffer(1, samples.size, synth.sample_rate)
  buffer.copy_to_channel(samples, 0)
  @sounds[(voice, semitone)] = buffer
  buffer
}

// Notes that have been scheduled stay with the old fader, and later ones get a new one.
pub fn Mixer.hush(edit self) {
  @fader.gain.set_target_at_time(0, @context.current_time, 0.02)
  @fader = GainNode(@context)
  @fader.connect(@room)
}
