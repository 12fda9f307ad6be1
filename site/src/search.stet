// Searches for an unwinding passage with few clashing chords.
//
// Sixteen cards can make 43 million different moves, which is too many to try. But a chord is free
// of clashes just when it fits one of three pentatonic scales, and once each row has been given a
// scale, every card can find its own way home. So the search is over the rows' scales, and it keeps
// track of all the twists that each card could have reached.
//
// Nothing here is trusted. composer.stet checks what it proposes.
import ./card { Card, Turn }
import ./passage { Move }
import ./yarn { Note }

// How many sketches are kept after each row, for each number of clashes.
const beam_width = 12

// A row that's `free` may use any notes, and is counted as a clash.
type Scale = on_c | on_f | on_g | free

table allows(scale: Scale, note: Note) -> Bool {
  :on_c | :f or :b => false
  :on_f | :e or :b => false
  :on_g | :f or :c => false
  _     | _        => true
}

// A set of the twists that one card might have, with a bit for each.
type Places = u64

const place_count = 64

// One card's way home. `start` and `home` are the bits for its present twist and for zero, and
// `allowed` has, for each scale, the places where its top thread belongs to that scale.
data Lane { start: Int, home: Int, allowed: List<Places> }

// Returns none if the card is too twisted for both ends of its way to fit in one set.
fn lane_of(card: Card, twist: Int) -> Lane? {
  if twist.abs() > place_count - 4 { return none }
  home = (place_count - twist) / 2
  allowed = Scale.all.map(scale => places_in(scale, card, home))
  Lane { start: home + twist, home, allowed }
}

fn places_in(scale: Scale, card: Card, home: Int) -> Places {
  var places: Places = 0
  for place in 0..place_count {
    if allows(scale, card.top_thread(place - home).note) { places |= only(place) }
  }

  places
}

fn only(place: Int) -> Places { u64(1) << place }

// Where the card could be after one more row in this scale.
fn Lane.advance(self, from: Places, scale: Scale) -> Places {
  (from | (from <<% 1) | (from >> 1)) & @allowed[Int(scale)]
}

// How many turns the nearest of these places is from home.
fn Lane.distance(self, places: Places) -> Int {
  min((places >> @home).trailing_zeros(), (places <<% (place_count - 1 - @home)).leading_zeros())
}

// The scales of a passage's first rows, and where they could leave each card. `effort` sums the
// squares of the cards' distances from home, so it's zero when they can all be there.
data Sketch { scales: List<Scale>, reach: List<Places>, clashes: Int, effort: Int }

// Returns none if that scale leaves some card unable to get home in time.
fn Sketch.extended(self, scale: Scale, lanes: [Lane], rows_left: Int) -> Sketch? {
  var reach = List<Places>(), effort = 0
  for at, lane in lanes {
    places = lane.advance(@reach[at], scale)
    distance = lane.distance(places)
    if places == 0 or distance > rows_left { return none }
    reach.push(places)
    effort += distance * distance
  }

  clashes = if scale == :free { @clashes + 1 } else { @clashes }
  Sketch { scales: @scales + [scale], reach, clashes, effort }
}

fn Sketch.continuations(self, lanes: [Lane], rows_left: Int) -> List<Sketch> {
  Scale.all.filter_map(scale => @extended(scale, lanes, rows_left))
}

fn Sketch.covers(self, other: Sketch) -> Bool {
  for at, places in other.reach {
    if (places & ~@reach[at]) != 0 { return false }
  }

  true
}

// Drops each sketch that can't beat another, and keeps the most promising of the rest.
fn shortlist(take sketches: List<Sketch>) -> List<Sketch> {
  sketches.sort_by(
    sketch => (sketch.clashes, sketch.effort, -sketch.reach.sum(places => places.count_ones()))
  )
  var kept = List<Sketch>()
  for sketch in take sketches {
    has_room = kept.count(other => other.clashes == sketch.clashes) < beam_width
    if has_room and not kept.any(other => other.covers(sketch)) { kept.push(sketch) }
  }

  kept
}

// Prefers fewer clashes, and then fewer rows.
fn choose_scales(lanes: [Lane], max_rows: Int) -> List<Scale>? {
  reach = lanes.map(lane => only(lane.start))
  var sketches: List<Sketch> = [Sketch { scales: [], reach, clashes: 0, effort: 0 }]
  var best: Sketch? = none
  for rows_left in reverse 0..max_rows {
    var longer = sketches.flat_map(sketch => sketch.continuations(lanes, rows_left))
    if best is some(to_beat) { longer.retain(sketch => sketch.clashes < to_beat.clashes) }
    sketches = shortlist(longer)
    if sketches.first_where(sketch => sketch.effort == 0) is some(finished) { best = finished }
  }

  best?.scales
}

// Works back from home to find the card's turns. It keeps as near as it can to an even pace, so
// that the whole pack stays in motion until the last chord.
fn Lane.turns(self, scales: [Scale]) -> List<Turn> {
  var reach: List<Places> = [only(@start)]
  for row, scale in scales { reach.push(@advance(reach[row], scale)) }

  var turns = List<Turn>(), place = @home
  for row in reverse 0..scales.size {
    on_pace = @start + (@home - @start) * row / scales.size
    possible = Turn.all.filter(turn => has_place(reach[row], place - turn.twist))
    turn = possible.min_by(turn => (place - turn.twist - on_pace).abs())
      else panic("a place was reached from nowhere")
    turns.push(turn)
    place -= turn.twist
  }

  turns.reversed()
}

fn has_place(places: Places, place: Int) -> Bool {
  0 <= place < place_count and (places & only(place)) != 0
}

pub fn propose(cards: [Card], twists: [Int], max_rows: Int) -> List<Move>? {
  var lanes = List<Lane>()
  for at, card in cards { lanes.push(try lane_of(card, twists[at])) }

  // Cards that are threaded and twisted alike, as in a symmetrical belt, are searched only once.
  scales = try choose_scales(Set.of(lanes).keys(), max_rows)
  by_card = lanes.map(lane => lane.turns(scales))
  List.filled_by(scales.size, row => by_card.map(turns => turns[row]))
}
