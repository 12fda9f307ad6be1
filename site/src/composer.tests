import ./card { Turn }
import ./yarn { Yarn }

fn threaded(threads: [Yarn; 4]) -> Card { Card { threads, slant: :s, group: 0 } }

test "an untwisted card steps aside to let another pass" {
  cards = [threaded([:c4, :f4, :g4, :a4]), threaded([:e4, :g4, :e4, :e4])]
  expect count_clashes(straight_back([2, 0]), cards, [2, 0]) == 1
  expect compose(cards, [2, 0]) == [[:back, :forward], [:back, :back]]
}

test "a passage takes an extra row if that avoids a clash" {
  cards = [threaded([:d4, :f4, :g4, :a4]), threaded([:d4, :e4, :g4, :a4])]
  composed = compose(cards, [2, 2])
  expect composed.size == 3 and count_clashes(composed, cards, [2, 2]) == 0
}

// One of these has to wait on D while the other goes round, or they clash.
const rivals: List<Card> = [threaded([:d4, :e4, :e4, :e4]), threaded([:d4, :f4, :f4, :f4])]

test "a passage takes up to eight extra rows to avoid a clash, but not nine" {
  pairs = each(1, 8)
  (first, second, rows, clashes) =
    each((4, 4, 7, 0), (-8, 8, 13, 0), (15, 16, 24, 0), (16, 16, 24, 1))
  cards = List.filled_by(2 * pairs, at => rivals[at % 2])
  twists = List.filled_by(2 * pairs, at => [first, second][at % 2])
  composed = compose(cards, twists)
  expect composed.size == rows and count_clashes(composed, cards, twists) == clashes
}

test "a pack that can only clash is unwound as quickly as it can be" {
  cards = [threaded([:e4, :e4, :e4, :e4]), threaded([:f4, :f4, :f4, :f4])]
  expect compose(cards, [5, -2]).size == 5
}

test "no twist needs no passage" {
  expect compose([threaded([:c4, :e4, :g4, :a4])], [0]).is_empty()
}

test "a twist too large for the search is turned straight back" {
  expect compose([threaded([:c4, :e4, :g4, :a4])], [-200])
    == List.filled(200, [Turn.forward].list())
}
