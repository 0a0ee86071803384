// Made-up speech: a buzz at a speaking pitch, shaped by a resonance into syllables, with pauses and
// the odd shout. It's on a 16-bit scale, and the shouts go well past it, as they would after a
// quiet recording had been turned up.

import math { pi, tau }
import random

pub const sample_rate = 48_000

// The same seed always gives the same speech.
pub fn make(seconds: Size, seed: Int) -> List<i32> {
  size = seconds * sample_rate
  var rng = random.new(seed), samples = List<i32>()
  while samples.size < size {
    add_syllable(edit samples, edit rng)
    if rng.chance(0.25) {
      samples.grow_by(rng.between(sample_rate / 20, sample_rate / 4), 0)
    }
  }

  samples.truncate(size)
  samples
}

fn add_syllable(edit samples: List<i32>, edit rng: random.Rng) {
  size = rng.between(sample_rate / 8, sample_rate / 3)
  pitch_period = sample_rate / rng.between(90, 220)
  loudness = (8000.0 + 14_000.0 * rng.float()) * if rng.chance(0.2) { 3.0 } else { 1.0 }

  // Each pulse of the voice rings at the vowel's frequency, and dies away.
  angle = tau * F64(rng.between(300, 900)) / F64(sample_rate)
  (pulse, radius) = (angle.sin(), 0.993)
  (first_weight, second_weight) = (2.0 * radius * angle.cos(), -radius * radius)
  var wave = 0.0, earlier = 0.0
  for at in 0..size {
    breath = 0.02 * (rng.float() - 0.5)
    drive = pulse * (breath + if at % pitch_period == 0 { 1.0 } else { 0.0 })
    (wave, earlier) = (first_weight * wave + second_weight * earlier + drive, wave)
    value = loudness * (pi * F64(at) / F64(size)).sin() * wave
    samples.push(i32(value.to_int() else panic("a damped resonance stays finite")))
  }
}
