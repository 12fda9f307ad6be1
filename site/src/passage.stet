// An unwinding passage, and the rules that any way of composing one has to meet.
import ./card { Card, Turn }
import ./chord
import ./yarn { Yarn }

// A move has one turn for each card, and weaves one row. A passage is a list of moves.
pub type Move = List<Turn>

// Whether the passage brings every one of these twists to exactly zero.
pub fn ends_at_zero(passage: [Move], twists: [Int]) -> Bool {
  claim result == is_unwinding(passage, twists)

  if passage.any(move => move.size != twists.size) { return false }
  for card, twist in twists {
    if twist + passage.sum(move => move[card].twist) != 0 { return false }
  }

  true
}

pub spec fn is_unwinding(passage: [Move], twists: [Int]) -> Bool {
  every move in passage { move.size == twists.size }
    and every card in 0..twists.size { twists[card] + added_twist(passage, card) == 0 }
}

pub spec fn added_twist(passage: [Move], card: Int) -> Int { passage.sum(move => move[card].twist) }

// How many quarter turns the most twisted card is from zero. No passage can be shorter.
pub fn tightest(twists: [Int]) -> Int {
  claim every twist in twists { -result <= twist <= result }
  claim result == 0 or any twist in twists { twist.abs() == result }
  claim result >= 0

  var most = 0
  for twist in twists { most = max(most, twist.abs()) }
  most
}

// The plainest passage, in which each card turns straight toward zero and then waits there.
pub fn straight_back(twists: [Int]) -> List<Move> {
  claim is_unwinding(result, twists)
  claim result.size == tightest(twists)
  claim every row, move in result {
    every card, twist in twists {
      move[card].twist == if row < twist.abs() { -twist.clamp(-1, 1) } else { 0 }
    }
  }

  var passage = List<Move>()
  for row in 0..tightest(twists) {
    invariant every card, twist in twists { added_twist(passage, card) == -twist.clamp(-row, row) }

    passage.push(twists.map(twist => straight_turn(twist, row)))
  }

  passage
}

fn straight_turn(twist: Int, row: Int) -> Turn {
  if twist > row { :back } else if twist < -row { :forward } else { :rest }
}

// How many of a passage's rows clash.
pub fn count_clashes(passage: [Move], cards: [Card], twists: [Int]) -> Int {
  proved require cards.size == twists.size
  proved require every move in passage { move.size == twists.size }
  claim result == clashing_rows(passage, cards, twists)

  var now = twists.list(), count = 0
  for row, move in passage {
    invariant count + clashing_rows(passage[row..], cards, now)
      == clashing_rows(passage, cards, twists)

    for card, turn in move { now[card] += turn.twist }
    if chord.clashes(List.filled_by(cards.size, card => cards[card].top_thread(now[card]))) {
      count += 1
    }
  }

  count
}

// `Loom.weave` proves that this counts the very chords that are woven from the passage.
pub spec fn clashing_rows(passage: [Move], cards: [Card], twists: [Int]) -> Int {
  require cards.size == twists.size
  require every move in passage { move.size == twists.size }
  claim result >= 0

  move = passage.first() else return 0
  turned = twists_after(move, twists)
  Int(chord.is_clash(top_threads(cards, turned))) + clashing_rows(passage[1..], cards, turned)
}

pub spec fn twists_after(move: Move, twists: [Int]) -> [Int] {
  range_list(0, twists.size).map(card => twists[card] + move[card].twist)
}

pub spec fn top_threads(cards: [Card], twists: [Int]) -> [Yarn] {
  range_list(0, cards.size).map(card => cards[card].threads[twists[card].floor_mod(4)])
}
