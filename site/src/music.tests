test "a beat in unison is an octave, in time, over a bass note" {
  expect notes(Duet { upper: [:sway], lower: [:sway] }, 0, 1, 0) == [
    Note { at: 0.0, voice: :bird(:sway), pitch: 4.0, pan: -0.6 },
    Note { at: 0.0, voice: :bird(:sway), pitch: -8.0, pan: 0.6 },
    Note { at: 0.0, voice: :chime, pitch: -12.0 },
  ]
}

test "a clash is out of tune and out of time, and has no bass" {
  expect notes(Duet { upper: [:bow, :moo], lower: [:bow, :whinny] }, 1, 2, 0) == [
    Note { at: 0.0, voice: :bird(:moo), pitch: -0.4, pan: -0.6 },
    Note { at: 0.09, voice: :bird(:whinny), pitch: 0.4, pan: 0.6 },
  ]
}

test "a bird that has finished is silent" {
  played = notes(Duet { upper: [:bow], lower: [:bow, :moo, :moo] }, 1, 3, 0)
  expect played.map(note => note.pan) == [0.6, 0.6]
}

test "the key moves every note by the same amount" {
  duet = Duet { upper: [:flap], lower: [:flap] }
  expect notes(duet, 0, 1, 3).map(note => note.pitch) == [10.0, -2.0, -14.0]
}

test "a duet sounds in tune throughout only when it's matched" (duet: Duet) {
  is_in_tune = notes(duet, 0, duet.beats(), 0).all(note => note.pitch == note.pitch.round())
  expect is_in_tune == (duet.upper == duet.lower)
}

test "each gesture has a note of its own, so two different dances never sound alike" {
  pitches = Gesture.all.map(gesture => solo(gesture, :upper, 0).pitch)
  expect pitches == [2.0, 9.0, 4.0, 7.0, 0.0, 12.0, 16.0]
}

test "a beat on which the birds happen to agree is in tune and in time, even after a clash" {
  expect notes(Duet { upper: [:bow, :sway], lower: [:moo, :sway] }, 1, 2, 0) == [
    Note { at: 0.0, voice: :bird(:sway), pitch: 4.0, pan: -0.6 },
    Note { at: 0.0, voice: :bird(:sway), pitch: -8.0, pan: 0.6 },
  ]
}
