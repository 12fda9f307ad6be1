// What some yarns make when they sound together.
import ./yarn { Note, Yarn }

// Two notes grate if they're a semitone or a tritone apart, in whichever octaves.
pub table grate(one: Note, other: Note) -> Bool {
  :e or :b | :f       => true
  :f       | :e or :b => true
  :b       | :c       => true
  :c       | :b       => true
  _        | _        => false
}

claim every one: Note {
  every other: Note {
    grate(one, other) == ((one.semitone - other.semitone).abs() is 1 | 6 | 11)
  }
}

// This goes by the pitches that are heard, and not by the names of the notes.
pub spec fn is_clash(chord: [Yarn]) -> Bool {
  any one in chord {
    any other in chord { (one.pitch() - other.pitch()).floor_mod(12) is 1 | 6 | 11 }
  }
}

pub fn clashes(chord: [Yarn]) -> Bool {
  claim result == is_clash(chord)

  chord.any(one => chord.any(other => grate(one.note, other.note)))
}

// A shape lists the semitones above a chord's root.
data Shape { suffix: Text, semitones: List<Int> }

const shapes: List<Shape> = [
  Shape { suffix: "", semitones: [0, 4, 7] },
  Shape { suffix: "m", semitones: [0, 3, 7] },
  Shape { suffix: "dim", semitones: [0, 3, 6] },
  Shape { suffix: "", semitones: [0, 4] },
  Shape { suffix: "m", semitones: [0, 3] },
  // The digit is raised so that the chord G⁵ isn't taken for the yarn G5.
  Shape { suffix: "⁵", semitones: [0, 7] },
  Shape { suffix: "sus2", semitones: [0, 2, 7] },
  Shape { suffix: "sus4", semitones: [0, 5, 7] },
  Shape { suffix: "6", semitones: [0, 4, 7, 9] },
  Shape { suffix: "7", semitones: [0, 4, 7, 10] },
  Shape { suffix: "m7", semitones: [0, 3, 7, 10] },
  Shape { suffix: "maj7", semitones: [0, 4, 7, 11] },
  Shape { suffix: "7sus", semitones: [0, 5, 7, 10] },
  Shape { suffix: "add9", semitones: [0, 2, 4, 7] },
  Shape { suffix: "6/9", semitones: [0, 2, 4, 7, 9] },
  Shape { suffix: "m11", semitones: [0, 3, 5, 7, 10] },
]

// Returns none if the chord has no common name. If it has two, as Am7 and C6 do, the lower root
// wins.
pub fn name(chord: [Yarn]) -> Text? {
  notes = Note.all.filter(note => chord.any(yarn => yarn.note == note))
  for root in chord.sorted_by(yarn => yarn.pitch()) {
    above = notes.map(note => (note.semitone - root.note.semitone).floor_mod(12)).sorted()
    if shapes.first_where(shape => shape.semitones == above) is some(shape) {
      return "{root.note.letter}{shape.suffix}"
    }
  }

  none
}
