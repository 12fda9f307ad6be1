// Searches for an unwinding passage with few clashing chords.
//
// Sixteen cards can make 43 million different moves, which is too many to try. But a chord is free
// of clashes just when it fits one of three pentatonic scales, and once each row has been given a
// scale, every card can find its own way home. So the search is over the rows' scales, and it keeps
// track of all the twists that each card could have reached.
//
// Nothing here is trusted. composer.stet checks what it proposes.
import ./card { Card, Turn }
import ./passage { Move }
import ./yarn { Note }

// How many sketches are kept after each row, for each number of clashes.
const beam_width = 20

// A row that's `free` may use any notes, and is counted as a clash.
type Scale = on_c | on_f | on_g | free

table allows(scale: Scale, note: Note) -> Bool {
  :on_c | :f or :b => false
  :on_f | :e or :b => false
  :on_g | :f or :c => false
  _     | _        => true
}

// A set of the twists that one card might have, with a bit for each.
type Places = u64

const place_count = 64

// One card's way home. `start` and `home` are the bits for its present twist and for zero, and
// `allowed` has, for each scale, the places where its top thread belongs to that scale. `near` has,
// for each number of turns, the places that are no further than that from home.
data Lane { start: Int, home: Int, allowed: List<Places>, near: List<Places> }

// Returns none if the card is too twisted for both ends of its way to fit in one set.
fn lane_of(card: Card, twist: Int, max_rows: Int) -> Lane? {
  if twist.abs() > place_count - 4 { return none }
  home = (place_count - twist) / 2
  allowed = Scale.all.map(scale => places_in(scale, card, home))
  var near: List<Places> = [only(home)]
  for turns in 0..max_rows { near.push(with_neighbors(near[turns])) }
  Lane { start: home + twist, home, allowed, near }
}

fn places_in(scale: Scale, card: Card, home: Int) -> Places {
  var places: Places = 0
  for place in 0..place_count {
    if allows(scale, card.top_thread(place - home).note) { places |= only(place) }
  }

  places
}

fn only(place: Int) -> Places { u64(1) << place }

fn with_neighbors(places: Places) -> Places { places | (places <<% 1) | (places >> 1) }

// Where the card could be after one more row in this scale.
fn Lane.advance(self, from: Places, scale: Scale) -> Places {
  with_neighbors(from) & @allowed[Int(scale)]
}

// How many turns the nearest of these places is from home.
fn Lane.distance(self, places: Places) -> Int {
  min((places >> @home).trailing_zeros(), (places <<% (place_count - 1 - @home)).leading_zeros())
}

// The scales of a passage's first rows, and where they could leave each card. `effort` is zero when
// the cards can all be home. It sums a high power of their distances, since it's the card that lags
// the most that will force a clash.
data Sketch { scales: List<Scale>, reach: List<Places>, effort: F64 }

// Returns none if that scale leaves some card unable to get home in time.
fn Sketch.extended(self, scale: Scale, lanes: [Lane], rows_left: Int) -> Sketch? {
  var reach = List<Places>(), effort = 0.0
  for at, lane in lanes {
    places = lane.advance(@reach[at], scale) & lane.near[rows_left]
    if places == 0 { return none }
    reach.push(places)
    effort += F64(lane.distance(places)).pow(8.0)
  }

  Sketch { scales: @scales + [scale], reach, effort }
}

fn Sketch.covers(self, other: Sketch) -> Bool {
  for at, places in other.reach {
    if (places & ~@reach[at]) != 0 { return false }
  }

  true
}

// Keeps the most promising sketches, apart from any that can't beat another or one of the rivals.
fn shortlist(take sketches: List<Sketch>, rivals: [Sketch]) -> List<Sketch> {
  sketches.sort_by(sketch => (sketch.effort, -sketch.reach.sum(places => places.count_ones())))
  var kept = List<Sketch>()
  for sketch in take sketches {
    if kept.size == beam_width { break }
    is_beaten = kept.any(other => other.covers(sketch)) or rivals.any(rival => rival.covers(sketch))
    if not is_beaten { kept.push(sketch) }
  }

  kept
}

// Looks for a passage with no clashes, then for one with one, and so on. It takes the shortest.
fn choose_scales(lanes: [Lane], max_rows: Int) -> List<Scale>? {
  start = Sketch { scales: [], reach: lanes.map(lane => only(lane.start)), effort: 0.0 }

  // For each number of rows, the sketches that have one clash fewer than is now allowed.
  var cleaner = List.filled(max_rows + 1, List<Sketch>())
  for clashes in 0..=max_rows {
    var sketches: List<List<Sketch>> = [if clashes == 0 { [start] } else { [] }]
    for row in 0..max_rows {
      rows_left = max_rows - row - 1
      var longer = cleaner[row].filter_map(sketch => sketch.extended(:free, lanes, rows_left))
      for scale in [Scale.on_c, :on_f, :on_g] {
        longer.append(sketches[row].filter_map(sketch => sketch.extended(scale, lanes, rows_left)))
      }

      kept = shortlist(longer, cleaner[row + 1])
      if kept.first() is some(best) and best.effort == 0.0 { return best.scales }
      sketches.push(kept)
    }

    cleaner = sketches
  }

  none
}

// Works back from home to find the card's turns. It keeps as near as it can to an even pace, so
// that the whole pack stays in motion until the last chord.
fn Lane.turns(self, scales: [Scale]) -> List<Turn> {
  var reach: List<Places> = [only(@start)]
  for row, scale in scales { reach.push(@advance(reach[row], scale)) }

  var turns = List<Turn>(), place = @home
  for row in reverse 0..scales.size {
    on_pace = @start + (@home - @start) * row / scales.size
    possible = Turn.all.filter(turn => has_place(reach[row], place - turn.twist))
    turn = possible.min_by(turn => (place - turn.twist - on_pace).abs())
      else panic("a place was reached from nowhere")
    turns.push(turn)
    place -= turn.twist
  }

  turns.reversed()
}

fn has_place(places: Places, place: Int) -> Bool {
  0 <= place < place_count and (places & only(place)) != 0
}

pub fn propose(cards: [Card], twists: [Int], max_rows: Int) -> List<Move>? {
  var lanes = List<Lane>()
  for at, card in cards { lanes.push(try lane_of(card, twists[at], max_rows)) }

  // Cards that are threaded and twisted alike, as in a symmetrical belt, are searched only once.
  scales = try choose_scales(Set.of(lanes).keys(), max_rows)
  by_card = lanes.map(lane => lane.turns(scales))
  List.filled_by(scales.size, row => by_card.map(turns => turns[row]))
}
