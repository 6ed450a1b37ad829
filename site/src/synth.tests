// How strongly a frequency is present.
fn strength_at(sound: [F32], hertz: F64) -> F64 {
  var real = 0.0, imaginary = 0.0
  for i, sample in sound {
    angle = tau * hertz * F64(i) / F64(sample_rate)
    real += F64(sample) * angle.cos()
    imaginary += F64(sample) * angle.sin()
  }

  (real * real + imaginary * imaginary).sqrt()
}

test "every voice can be heard, leaves room for the others, and doesn't click" (voice: Voice) {
  sound = samples(voice, each(-19.0, 0.0, 24.0))
  peak = sound.map(sample => F64(sample).abs()).max() else 0.0
  expect 0.1 < peak < 0.45
  expect F64(sound[0]).abs() < 0.001 and F64(sound[sound.size - 1]).abs() < 0.001
}

test "the A above middle C sounds at 440 Hz, or an octave up for clacks and whistles" (
  voice: Voice,
) {
  sound = samples(voice, 9.0)
  hertz = if voice is :bird(:clack) | :bird(:whistle) { 880.0 } else { 440.0 }
  for semitone_off in [hertz / 1.0595, hertz * 1.0595] {
    expect strength_at(sound, hertz) > 2.0 * strength_at(sound, semitone_off)
  }
}
