import random
import ./chord
import ./passage { count_clashes, straight_back, tightest, unwinds }
import ./yarn { Yarn }

test "a chord is free of clashes just when it fits a pentatonic scale" {
  chosen = each(0..128)
  yarns = Yarn.all[..7].filter(yarn => ((chosen >> Int(yarn)) & 1) == 1)
  fits = Scale.all.any(scale => scale != :free and yarns.all(yarn => allows(scale, yarn.note)))
  expect fits == not chord.clashes(yarns)
}

fn random_pack(seed: Int, size: Int, max_twist: Int) -> (List<Card>, List<Int>) {
  var rng = random.new(seed), cards = List<Card>(), twists = List<Int>()
  for _ in 0..size {
    var card = Card { threads: [Yarn.c3; 4], slant: :s, group: 0 }
    for edit thread in card.threads { thread = Yarn.all[rng.below(Yarn.all.size)] }
    cards.push(card)
    twists.push(rng.below(2 * max_twist + 1) - max_twist)
  }

  (cards, twists)
}

fn every_next(twists: [Int]) -> List<List<Int>> {
  var nexts: List<List<Int>> = [[]]
  for twist in twists {
    nexts = nexts.flat_map(next => [next + [twist - 1], next + [twist], next + [twist + 1]])
  }

  nexts
}

// Tries every move in every row, and returns the fewest clashes and then the fewest rows.
fn best_by_brute_force(cards: [Card], twists: List<Int>, max_rows: Int) -> (Int, Int)? {
  var fewest = Map<List<Int>, Int>(), endings = List<(Int, Int)>()
  fewest[twists] = 0
  for rows in 1..=max_rows {
    var reached = Map<List<Int>, Int>()
    for from, so_far in fewest {
      for next in every_next(from) {
        if tightest(next) > max_rows - rows { continue }
        sounding = List.filled_by(cards.size, at => cards[at].top_thread(next[at]))
        total = so_far + (if chord.clashes(sounding) { 1 } else { 0 })
        reached[next] = min(total, reached.get(next) else total)
      }
    }

    fewest = reached
    if fewest.get(List.filled(cards.size, 0)) is some(clashes) { endings.push((clashes, rows)) }
  }

  endings.min()
}

test "on small packs, the search does as well as trying everything" {
  set_time_limit(120s)
  (cards, twists) = random_pack(each(0..150), 3, 6)
  max_rows = tightest(twists) + 3
  found = propose(cards, twists, max_rows) else panic("nothing was proposed")
  expect unwinds(found, twists)
  expect best_by_brute_force(cards, twists, max_rows)
    == some((count_clashes(found, cards, twists), Int(found.size)))
}

test "on the largest packs, the search unwinds and clashes less than turning straight back" {
  set_time_limit(120s)
  (cards, twists) = random_pack(each(0..10), 16, 39)
  found = propose(cards, twists, tightest(twists) + 8) else panic("nothing was proposed")
  expect unwinds(found, twists)
  expect count_clashes(found, cards, twists) < count_clashes(straight_back(twists), cards, twists)
}
