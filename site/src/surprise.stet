// Makes up a design. Random yarns would look and sound like mud, so this follows a weaver's recipe:
// each hole has a chord, and bands of light and dark run diagonally across the cards.
import random { Rng }
import ./card { Card, Group, Turn, hole_count }
import ./design { Design, Step, Touch }
import ./yarn { Note, Yarn }

// Each lists the roots of four chords.
const progressions: List<[Note; 4]> = [
  [:a, :f, :c, :g],
  [:c, :g, :a, :f],
  [:d, :f, :c, :g],
  [:a, :g, :f, :e],
  [:d, :a, :c, :g],
  [:c, :e, :f, :g],
  [:g, :f, :c, :d],
  [:e, :c, :g, :a],
]

// Each lists the octaves of four bands.
const shadings: List<[Int; 4]> = [[5, 4, 3, 3], [5, 3, 4, 3], [5, 5, 4, 3], [5, 4, 3, 4]]

pub fn make_up(seed: Int) -> Design {
  var rng = random.new(seed)
  roots = pick(edit rng, progressions)
  hues = [pick(edit rng, Note.all), pick(edit rng, Note.all)]
  bands =
    pick(edit rng, shadings).map(octave => yarn_of(hues[if octave == 3 { 0 } else { 1 }], octave))

  var half: List<Card> = [bass_card(roots)]
  contrary_from = 1 + rng.below(3)
  for place in 0..5 + rng.below(3) {
    group = if contrary_from <= place < contrary_from + 2 { 2 } else { 0 }
    half.push(banded_card(roots, bands, place, group))
  }

  touch = pick(edit rng, Touch.all)
  Design {
    cards: card.with_mirror_image(half),
    sections: [make_up_plan(edit rng)],
    twist_limit: 12,
    tempo: (if touch == :harp { 40 } else { 60 }) + 5 * rng.below(6),
    touch,
  }
}

fn pick<T: Copy>(edit rng: Rng, choices: [T]) -> T { choices[rng.below(choices.size)] }

fn yarn_of(note: Note, octave: Int) -> Yarn {
  Yarn.all.first_where(yarn => yarn.note == note and yarn.octave == octave)
    else panic("no such octave")
}

fn bass_card(roots: [Note]) -> Card {
  var bass = Card { threads: [:c3; 4], slant: :z, group: 1 }
  for hole, root in roots { bass.threads[hole] = yarn_of(root, 3) }
  bass
}

fn banded_card(roots: [Note], bands: [Yarn], place: Int, group: Group) -> Card {
  var banded = Card { threads: [:c3; 4], slant: :s, group }
  for hole, root in roots {
    banded.threads[hole] = nearest_in_chord(bands[(hole - place).floor_mod(hole_count)], root)
  }

  banded
}

// A band stays as near as the chords let it to one yarn, which keeps its color and its tune smooth.
fn nearest_in_chord(wanted: Yarn, root: Note) -> Yarn {
  triad = [0, 2, 4].map(above => Note.all[(Int(root) + above) % Note.all.size])
  yarn_of(triad.sorted_by(note => (Int(note) - Int(wanted.note)).abs())[0], wanted.octave)
}

// The pack turns as one in runs of four steps, though the third group sometimes goes against it.
// An odd number of runs always leaves some twist to unwind.
fn make_up_plan(edit rng: Rng) -> List<Step> {
  var plan = List<Step>()
  back_run = 1 + rng.below(2)
  for run in 0..3 {
    turn: Turn = if run == back_run { :back } else { :forward }
    third = if rng.chance(0.3) { turn.opposite() } else { turn }
    for _ in 0..4 { plan.push([turn, turn, third, turn.opposite()]) }
  }

  plan
}
