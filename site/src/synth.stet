// Works out the samples of the page's sounds, none of which is recorded.
import math { pi, tau }
import random

const ring_seconds = 2.5
const attack_seconds = 0.003
const harmonic_count = 10

// How far along its length a string is plucked. Nearer the end is brighter.
const pluck_point = 0.22

const echo_seconds = 1.8

// A plucked string is a sum of harmonics, of which the high ones die away first.
pub fn plucked_string(hertz: F64, sample_rate: F64) -> List<F32> {
  var wave = List.filled(sample_count(ring_seconds, sample_rate), 0.0)
  for harmonic in 1..=harmonic_count {
    multiple = F64(harmonic)
    if hertz * multiple >= sample_rate / 2.0 { break }
    level = 0.6 * (pi * multiple * pluck_point).sin() / multiple.pow(1.5)
    add_harmonic(edit wave, hertz * multiple, level, sample_rate)
  }

  // Both ends are faded, since a sudden edge would click.
  List.filled_by(wave.size, at => {
    seconds = F64(at) / sample_rate
    F32(wave[at] * min(seconds / attack_seconds, 1.0) * min(ring_seconds - seconds, 1.0))
  })
}

// Each sample of a dying sine wave follows from the two before it, which is quicker than `sin`.
fn add_harmonic(edit wave: List<F64>, hertz: F64, level: F64, sample_rate: F64) {
  angle = tau * hertz / sample_rate
  decay = (-(1.3 + hertz / 400.0) / sample_rate).exp()
  feedback = 2.0 * decay * angle.cos()
  var current = 0.0, next = level * decay * angle.sin()
  for edit sample in wave {
    sample += current
    (current, next) = (next, feedback * next - decay * decay * current)
  }
}

// A room's echo, as fading noise with its hiss smoothed off.
pub fn room_echo(seed: Int, sample_rate: F64) -> List<F32> {
  var rng = random.new(seed), echo = List<F32>(), smoothed = 0.0
  for at in 0..sample_count(echo_seconds, sample_rate) {
    smoothed += 0.3 * (2.0 * rng.float() - 1.0 - smoothed)
    echo.push(F32(smoothed * (-4.0 * F64(at) / sample_rate).exp()))
  }

  echo
}

fn sample_count(seconds: F64, sample_rate: F64) -> Int {
  (seconds * sample_rate).round().to_int() else panic("the sample rate isn't a number")
}
