import ./chord
import ./piece { Piece }

test "a made-up design has a sweet chord in each hole, and some twist to unwind" (seed: u16) {
  made = make_up(seed)
  for hole in 0..4 {
    expect not chord.clashes(made.cards.map(card => card.threads[hole]))
  }

  expect not Piece(made).unwinding().is_empty()
}
