// Draws woven cloth in SVG. A belt runs from left to right, and each card weaves one lane of it.
import ./card { Lean }
import ./chord
import ./loom { Row }
import ./strum

pub const row_length = 26
pub const lane_width = 18

// How far a stitch's tips are from the middle of its row.
pub const stitch_reach = 22

// A stitch is a leaf that reaches into the rows on either side, as a twisted thread does. The
// strokes after the outline are its fibers.
table outline(lean: Lean) -> Literal {
  :falling => "M-22-8C-4-13 12-5 22 8C4 13-12 5-22-8ZM-12-7Q4-5 14 5Q4-5-12-7M-14-4Q-4 5 10 7Q-4 5-14-4"
  :rising  => "M-22 8C-4 13 12 5 22-8C4-13-12-5-22 8ZM-12 7Q4 5 14-5Q4 5-12 7M-14 4Q-4-5 10-7Q-4-5-14 4"
  :level   => "M-16 0C-16-11 16-11 16 0C16 11-16 11-16 0ZM-10-3H11M-11 3H9"
}

// The middle of a card's lane, measured from the middle of the belt.
pub fn lane_y(card: Int, card_count: Int) -> Int { (2 * card + 1 - card_count) * lane_width / 2 }

// The row is centered on the origin.
pub view Stitches(row: Row, is_new: Bool = false) {
  <g class="stitches" class.new={is_new}>
    for card, stitch in row.stitches key card {
      <path
        d={outline(stitch.lean)}
        style.--progress={strum.progress(card, row.stitches.size, row.number)}
        fill={stitch.yarn.color}
        transform="translate(0 {lane_y(card, row.stitches.size)})"
      />
    }
  </g>
  if chord.clashes(row.yarns()) {
    <path
      class="clash"
      d="M-5-5L5 5M5-5L-5 5"
      transform="translate(0 {lane_y(-1, row.stitches.size) - 4})"
    />
  }
}
