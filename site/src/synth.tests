import ./yarn { Yarn }

const rate = 16000.0

// How much of this frequency there is in the first half second.
fn strength(wave: [F32], hertz: F64) -> F64 {
  var sine = 0.0, cosine = 0.0
  for at, sample in wave[..8000] {
    angle = tau * hertz * F64(at) / rate
    sine += F64(sample) * angle.sin()
    cosine += F64(sample) * angle.cos()
  }

  (sine * sine + cosine * cosine).sqrt()
}

test "every yarn's string is strongest at its own pitch" {
  hertz = Yarn.all[each(0..21)].hertz()
  wave = plucked_string(hertz, rate)

  // These are an octave and a twentieth of a semitone to either side.
  for ratio in [0.5, 0.997, 1.003, 2.0] {
    expect strength(wave, hertz) > strength(wave, hertz * ratio)
  }
}

test "a string is loud enough, never clips, and starts and ends in silence" {
  wave = plucked_string(Yarn.all[each(0..21)].hertz(), rate)
  expect wave.any(sample => sample > 0.4) and wave.all(sample => sample.abs() < 1.0)
  expect wave[0] == 0.0 and wave[wave.size - 1].abs() < 0.0001
}

test "the room's echo dies away" {
  echo = room_echo(1, rate)
  expect echo[..100].any(sample => sample.abs() > 0.1)
  expect echo[echo.size - 100..].all(sample => sample.abs() < 0.001)
}
