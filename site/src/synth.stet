// Works out every sound on the page, sample by sample. Nothing is recorded.
import math { pi, tau }
import random
import ./music { Voice }

pub const sample_rate = 32_000

const middle_c_hertz = 261.63

// Voices differ in how much of this they use, so that they sound about as loud as each other.
table loudness(voice: Voice) -> F64 {
  :chime          => 0.2
  :bird(:whistle) => 0.17
  :bird(:whinny)  => 0.22
  :bird(:clack)   => 0.35
  else            => 0.3
}

table seconds(voice: Voice) -> F64 {
  :chime                     => 1.4
  :bird(:bow) or :bird(:moo) => 0.6
  else                       => 0.46
}

// One note. `pitch` is in semitones above middle C.
pub fn samples(voice: Voice, pitch: F64) -> List<F32> {
  hertz = middle_c_hertz * (2.0).pow(pitch / 12.0)
  length = seconds(voice)
  var noise = random.new(1), angle = 0.0, breath = 0.0
  var samples = List<F32>()
  for i in 0..sample_count(length) {
    time = F64(i) / F64(sample_rate)
    angle += tau * hertz * bend(voice, time) / F64(sample_rate)

    // Following white noise slowly takes the hiss out of it.
    breath += 0.2 * (2.0 * noise.float() - 1.0 - breath)

    // A sound that starts or stops abruptly clicks.
    fade = min(min(time / 0.003, (length - time) / 0.06), 1.0)
    samples.push(F32(loudness(voice) * fade * wave(voice, time, angle, breath)))
  }

  samples
}

// How the frequency slides and wavers during a note, as a multiple of the note's own.
fn bend(voice: Voice, time: F64) -> F64 {
  match voice {
    :bird(:sway) => 1.0 + 0.012 * (tau * 5.0 * time).sin()
    :bird(:moo) => 1.0 - 0.16 * decay(time, 0.045)
    :bird(:whinny) => 1.0 + 0.1 * decay(time, 0.05) + 0.035 * (tau * 17.0 * time).sin()
    :bird(:whistle) => 2.0 - 0.6 * decay(time, 0.04)
    else => 1.0
  }
}

// `angle` is how far the fundamental has turned, and `breath` is a soft noise.
fn wave(voice: Voice, time: F64, angle: F64, breath: F64) -> F64 {
  match voice {
    // A plucked string, whose brightness dies away first.
    :bird(:bow) => (angle + 1.8 * decay(time, 0.12) * angle.sin()).sin() * decay(time, 0.25)
    // Three knocks on hollow wood, in time with the bill.
    :bird(:clack) => {
      since = time % 0.16
      knock = 0.7 * (2.0 * angle).sin() + 0.3 * (5.4 * angle).sin() * decay(since, 0.01)
      (knock * decay(since, 0.035) + breath * decay(since, 0.006)) * min(since / 0.0005, 1.0)
    }
    // A flute that swells and sinks.
    :bird(:sway) => (partials(angle, [0.75, 0.15, 0.1]) + 0.1 * breath) * swell(time, 0.46)
    // Two wingbeats of air, each with a tone inside it.
    :bird(:flap) =>
      (partials(angle, [0.55, 0.2]) + 0.7 * breath) * swell(time % 0.23, 0.23).pow(2.0)
    // A nasal groan, which is strongest in its middle harmonics.
    :bird(:moo) => partials(angle, [0.4, 0.3, 0.35, 0.2, 0.1, 0.05]) * swell(time, 0.6).sqrt()
    // A reedy trill.
    :bird(:whinny) => {
      trill = 0.7 + 0.3 * (tau * 17.0 * time).cos()
      partials(angle, [0.6, 0.3, 0.25, 0.1, 0.08]) * trill * decay(time, 0.5)
    }
    :bird(:whistle) => (angle.sin() + 0.08 * breath) * swell(time, 0.46).sqrt()
    :chime => partials(angle, [0.7, 0.25, 0.1 * decay(time, 0.2)]) * decay(time, 0.45)
  }
}

// The echo of open water: noise that dies away. Each ear gets its own `seed`.
pub fn echo(seed: Int) -> List<F32> {
  var noise = random.new(seed), breath = 0.0
  var samples = List<F32>()
  for i in 0..sample_count(1.6) {
    breath += 0.3 * (2.0 * noise.float() - 1.0 - breath)
    samples.push(F32(breath * decay(F64(i) / F64(sample_rate), 0.3)))
  }

  samples
}

fn sample_count(seconds: F64) -> Int {
  (seconds * F64(sample_rate)).to_int() else panic("too long")
}

fn partials(angle: F64, strengths: [F64]) -> F64 {
  var sum = 0.0
  for i, strength in strengths { sum += strength * (F64(i + 1) * angle).sin() }
  sum
}

fn decay(time: F64, lifetime: F64) -> F64 { (-time / lifetime).exp() }

// Rises from 0 to 1 and falls back again over `length`.
fn swell(time: F64, length: F64) -> F64 { max((pi * time / length).sin(), 0.0) }
