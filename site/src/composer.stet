// Composes the passage that unwinds a pack.
import ./card { Card }
import ./passage { Move, count_clashes, ends_at_zero, is_unwinding, straight_back, tightest }
import ./search

// A passage may take this many more rows than it has to, in order to step round a clash.
pub const spare_rows = 8

pub fn compose(cards: [Card], twists: [Int]) -> List<Move> {
  require cards.size == twists.size
  claim is_unwinding(result, twists)
  claim count_clashes(result, cards, twists) <= count_clashes(straight_back(twists), cards, twists)
  claim result.size <= tightest(twists) + 8

  plain = straight_back(twists)
  max_rows = plain.size + spare_rows
  if plain.is_empty() { return plain }
  proposed = search.propose(cards, twists, max_rows) else return plain
  is_acceptable = proposed.size <= max_rows
    and ends_at_zero(proposed, twists)
    and count_clashes(proposed, cards, twists) <= count_clashes(plain, cards, twists)
  if is_acceptable { proposed } else { plain }
}
