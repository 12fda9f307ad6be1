import random
import ./chord
import ./composer
import ./passage { count_clashes, ends_at_zero, straight_back, tightest }
import ./yarn { Yarn }

test "a chord is free of clashes just when it fits a pentatonic scale" {
  chosen = each(0..128)
  yarns = Yarn.all[..7].filter(yarn => ((chosen >> Int(yarn)) & 1) == 1)
  fits = Scale.all.any(scale => scale != :free and yarns.all(yarn => allows(scale, yarn.note)))
  expect fits == not chord.clashes(yarns)
}

fn random_pack(seed: Int, size: Int, max_twist: Int) -> (List<Card>, List<Int>) {
  var rng = random.new(seed), cards = List<Card>(), twists = List<Int>()
  for _ in 0..size {
    var card = Card { threads: [Yarn.c3; 4], slant: :s, group: 0 }
    for edit thread in card.threads { thread = Yarn.all[rng.below(Yarn.all.size)] }
    cards.push(card)
    twists.push(rng.below(2 * max_twist + 1) - max_twist)
  }

  (cards, twists)
}

fn every_next(twists: [Int]) -> List<List<Int>> {
  var nexts: List<List<Int>> = [[]]
  for twist in twists {
    nexts = nexts.flat_map(next => [next + [twist - 1], next + [twist], next + [twist + 1]])
  }

  nexts
}

// Tries every move in every row, and returns the fewest clashes and then the fewest rows.
fn best_by_brute_force(cards: [Card], twists: List<Int>, max_rows: Int) -> (Int, Int)? {
  var fewest = Map<List<Int>, Int>(), endings = List<(Int, Int)>()
  fewest[twists] = 0
  for rows in 1..=max_rows {
    var reached = Map<List<Int>, Int>()
    for from, so_far in fewest {
      for next in every_next(from) {
        if tightest(next) > max_rows - rows { continue }
        sounding = List.filled_by(cards.size, at => cards[at].top_thread(next[at]))
        total = so_far + (if chord.clashes(sounding) { 1 } else { 0 })
        reached[next] = min(total, reached.get(next) else total)
      }
    }

    fewest = reached
    if fewest.get(List.filled(cards.size, 0)) is some(clashes) { endings.push((clashes, rows)) }
  }

  endings.min()
}

test "on small packs, the search does as well as trying everything" {
  set_time_limit(120s)
  (cards, twists) = random_pack(each(0..150), 3, 6)
  max_rows = tightest(twists) + 3
  found = propose(cards, twists, max_rows) else panic("nothing was proposed")
  expect ends_at_zero(found, twists)
  expect best_by_brute_force(cards, twists, max_rows)
    == some((count_clashes(found, cards, twists), Int(found.size)))
}

test "on the largest packs, the search unwinds and clashes less than turning straight back" {
  set_time_limit(120s)
  (cards, twists) = random_pack(each(0..10), 16, 39)
  found = propose(cards, twists, tightest(twists) + 8) else panic("nothing was proposed")
  expect ends_at_zero(found, twists)
  expect count_clashes(found, cards, twists) < count_clashes(straight_back(twists), cards, twists)
}

// For each card, the twists that it might have.
type Spread = List<List<Int>>

// The three pentatonic scales, which cost no clash, and then all the notes, which cost one.
const palettes: List<(List<Note>, Int)> = [
  ([:c, :d, :e, :g, :a], 0),
  ([:f, :g, :a, :c, :d], 0),
  ([:g, :a, :b, :d, :e], 0),
  ([:c, :d, :e, :f, :g, :a, :b], 1),
]

fn spread_after(from: Spread, cards: [Card], notes: [Note], rows_left: Int) -> Spread {
  var spread = List.filled(cards.size, List<Int>())
  for at, twists in from {
    for twist in max(twists[0] - 1, -rows_left)..=min(twists[twists.size - 1] + 1, rows_left) {
      is_allowed = notes.has(cards[at].threads[twist.floor_mod(4)].note)
      if is_allowed and twists.any(was => (twist - was).abs() <= 1) { spread[at].push(twist) }
    }
  }

  spread
}

fn includes(wide: Spread, narrow: Spread) -> Bool {
  for at, twists in narrow {
    if twists.any(twist => not wide[at].has(twist)) { return false }
  }

  true
}

// Whether some passage has fewer than this many clashes, for packs too large to try every move on.
// It has no beam, and drops a spread only for one that includes it and has had no more clashes.
fn can_beat(clashes: Int, cards: [Card], twists: [Int], max_rows: Int) -> Bool {
  // Every passage ends on the same chord, so that's counted first.
  ending = Int(chord.clashes(cards.map(card => card.threads[0])))
  if ending >= clashes { return false }
  var kept: List<(Spread, Int)> = [(twists.map(twist => [twist].list()), ending)]
  for rows_left in reverse 0..max_rows {
    var reached = List<(Spread, Int)>()
    for (from, so_far) in kept {
      if from.all(possible => possible.any(twist => twist.abs() <= 1)) { return true }
      for (notes, cost) in palettes {
        if so_far + cost >= clashes { continue }
        next = spread_after(from, cards, notes, rows_left)
        if next.all(possible => possible.size > 0) { reached.push((next, so_far + cost)) }
      }
    }

    reached.sort_by(((spread, so_far)) => (so_far, -spread.sum(possible => Int(possible.size))))
    kept.clear()
    for (spread, so_far) in reached {
      if not kept.any(((other, _)) => includes(other, spread)) { kept.push((spread, so_far)) }
    }
  }

  false
}

test "trying every palette agrees with trying every move" {
  set_time_limit(120s)
  (cards, twists) = random_pack(each(0..60), 4, 4)
  max_rows = tightest(twists)
  (fewest, _) = best_by_brute_force(cards, twists, max_rows) else panic("nothing unwinds it")
  expect can_beat(fewest + 1, cards, twists, max_rows)
  expect not can_beat(fewest, cards, twists, max_rows)
}

// How many more clashes the composer's passage has than the best one with eight rows to spare.
fn needless_clashes(cards: [Card], twists: [Int]) -> Int {
  composed = count_clashes(composer.compose(cards, twists), cards, twists)
  var fewest = composed
  while can_beat(fewest, cards, twists, tightest(twists) + 8) { fewest -= 1 }
  composed - fewest
}

test "on packs of eight cards, the composer has no needless clash" {
  set_time_limit(120s)
  (cards, twists) = random_pack(each(0..20), 8, each(8, 16, 24))
  expect needless_clashes(cards, twists) == 0
}

// A plan leaves a whole group at the tightest twist, so none of its cards has time to lose.
test "on packs that were turned as one, the composer has no needless clash" {
  set_time_limit(240s)
  (size, twist) = each((4, 18), (6, -13), (8, 12), (16, 12))
  (cards, _) = random_pack(each(0..30), size, 0)
  expect needless_clashes(cards, List.filled(size, twist)) == 0
}

test "on sixty packs of 12 to 16 cards, the composer has no needless clash" {
  set_time_limit(240s)
  var total = 0
  for (size, max_twist) in [(12, 12), (14, 16), (16, 8)] {
    for seed in 0..20 {
      (cards, twists) = random_pack(seed, size, max_twist)
      total += needless_clashes(cards, twists)
    }
  }

  expect total == 0
}

test "the search reaches from a twist of sixty either way, and declines any more" {
  (cards, _) = random_pack(each(0..5), 4, 0)
  twists = [60, -60, 59, -59]
  expect ends_at_zero(propose(cards, twists, 68) else [], twists)
  expect propose(cards, [0, each(61, -61), 0, 0], 69) is none
}
