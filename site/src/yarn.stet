// A yarn is a color and a pitch in one value, so the two can't be separated.

// `semitone` counts up from C.
pub table Note | letter: Str | semitone: Int {
  c            | "C"         | 0
  d            | "D"         | 2
  e            | "E"         | 4
  f            | "F"         | 5
  g            | "G"         | 7
  a            | "A"         | 9
  b            | "B"         | 11
}

// Each note has a hue, and each octave a shade of it. The low yarns are the dark ones.
pub table Yarn | note: Note | octave: Int | color: Literal {
  c3           | :c         | 3           | "#8f252a"
  d3           | :d         | 3           | "#8a4519"
  e3           | :e         | 3           | "#7b6516"
  f3           | :f         | 3           | "#35602c"
  g3           | :g         | 3           | "#145f5d"
  a3           | :a         | 3           | "#2b4088"
  b3           | :b         | 3           | "#603377"
  c4           | :c         | 4           | "#dc5a4c"
  d4           | :d         | 4           | "#e5873a"
  e4           | :e         | 4           | "#e3b93a"
  f4           | :f         | 4           | "#72a650"
  g4           | :g         | 4           | "#35a39b"
  a4           | :a         | 4           | "#5f88d6"
  b4           | :b         | 4           | "#a872c2"
  c5           | :c         | 5           | "#f7bfb6"
  d5           | :d         | 5           | "#fad3a6"
  e5           | :e         | 5           | "#faefc0"
  f5           | :f         | 5           | "#cfe6b4"
  g5           | :g         | 5           | "#b4e5dd"
  a5           | :a         | 5           | "#c3d6f7"
  b5           | :b         | 5           | "#e1c8ee"
}

// The pitch is numbered as in MIDI, where middle C is 60.
pub fn Yarn.pitch(self) -> Int { 12 * (@octave + 1) + @note.semitone }

pub fn Yarn.hertz(self) -> F64 { 440.0 * (2.0).pow(F64(@pitch() - 69) / 12.0) }

pub fn Yarn.label(self) -> Text { "{@note.letter}{@octave}" }

// A belt can be read as a score, since each color means one pitch and each pitch has one color.
claim every a: Yarn {
  every b: Yarn { (a.color == b.color) == (a.pitch() == b.pitch()) }
}

expect Yarn.c4.pitch() == 60
expect Yarn.a3.hertz() == 220.0 and Yarn.a4.hertz() == 440.0
expect Yarn.e5.hertz().to_fixed(2) == "659.26"
expect Yarn.all.all(yarn => yarn.label() == yarn.name.upper_ascii())
