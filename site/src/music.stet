// Turns a duet into notes. Where the birds agree they sing in octaves, and where they don't, one is
// flat and the other is sharp and late.
import ./duet { Bird, Duet }
import ./gesture { Gesture }

pub const beat_seconds = 0.5

// How late the second bird is in a clash.
const stumble_seconds = 0.09

// How far out of tune each bird is in a clash, in semitones.
const sourness = 0.4

// `chime` is the soft bass that accompanies the birds while they're in unison.
pub type Voice = bird(Gesture) | chime

// `at` is in seconds, `pitch` in semitones above middle C, and `pan` from -1, left, to 1, right.
pub data Note { at: F64, voice: Voice, pitch: F64, pan: F64 = 0.0 }

// These make a pentatonic scale, so that any dance in unison is a tune.
table degree(gesture: Gesture) -> Int {
  :moo     => 0
  :bow     => 2
  :sway    => 4
  :flap    => 7
  :clack   => 9
  :whinny  => 12
  :whistle => 16
}

// The bass note under each gesture.
table root(gesture: Gesture) -> Int {
  :moo or :sway      => -12
  :bow or :flap      => -17
  :clack or :whistle => -15
  :whinny            => -19
}

// How long after the start of a beat this bird begins its gesture.
pub fn delay(duet: Duet, bird: Bird, beat: Int) -> F64 {
  if bird == :lower and clashes(duet, beat) { stumble_seconds } else { 0.0 }
}

fn clashes(duet: Duet, beat: Int) -> Bool { duet.upper.get(beat) != duet.lower.get(beat) }

// The notes of the beats from `first` up to `end`. `key` moves them all by that many semitones.
pub fn notes(duet: Duet, first: Int, end: Int, key: Int) -> List<Note> {
  unison = duet.unison()
  var notes = List<Note>()
  for beat in first..end {
    at = F64(beat - first) * beat_seconds
    for bird in Bird.all {
      gesture = duet.row(bird).get(beat) else continue
      note = solo(gesture, bird, key)
      bend = if clashes(duet, beat) { sourness * side(bird) } else { 0.0 }
      notes.push(Note { ..note, at: at + delay(duet, bird, beat), pitch: note.pitch + bend })
    }

    if beat < unison {
      notes.push(Note { at, voice: :chime, pitch: F64(root(duet.upper[beat]) + key) })
    }
  }

  notes
}

// One gesture by itself. The upper bird sings an octave above the lower.
pub fn solo(gesture: Gesture, bird: Bird, key: Int) -> Note {
  octave = if bird == :upper { 0 } else { -12 }
  pitch = F64(degree(gesture) + key + octave)
  Note { at: 0.0, voice: :bird(gesture), pitch, pan: 0.6 * side(bird) }
}

// The spread chord that closes a matched dance.
pub fn closing_chord(at: F64, key: Int) -> List<Note> {
  var chord = List<Note>()
  for i, pitch in [-12, -5, 4, 7, 12, 14, 19, 24] {
    chord.push(Note { at: at + 0.08 * F64(i), voice: :chime, pitch: F64(pitch + key) })
  }

  chord
}

fn side(bird: Bird) -> F64 {
  if bird == :upper { -1.0 } else { 1.0 }
}
