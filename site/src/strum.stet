// Turns a woven row into the notes that are played for it.
import ./loom { Row }
import ./yarn { Yarn }

// `delay` is in seconds, and `pan` runs from -1 on the left to 1 on the right.
pub data Pluck { card: Int, yarn: Yarn, delay: F64 = 0.0, loudness: F64 = 1.0, pan: F64 = 0.0 }

// The hand follows the shuttle, which crosses the belt one way and comes back in the next row.
pub fn is_downstroke(row_number: Int) -> Bool { row_number % 2 == 1 }

// How far through its stroke the hand is when it meets this card, from 0 up to 1.
pub fn progress(card: Int, card_count: Int, row_number: Int) -> F64 {
  order = if is_downstroke(row_number) { card } else { card_count - 1 - card }
  F64(order) / F64(card_count)
}

pub fn plucks(row: Row, stroke_seconds: F64) -> List<Pluck> {
  // Each stitch is heard once, as the yarn that it was woven from, and nothing else is.
  claim result.size == row.stitches.size
  claim every card, stitch in row.stitches { result[card].yarn == stitch.yarn }
  claim every pluck in result { pluck.loudness > 0.0 }

  // A pluck damps the last one on its card. So each has a card of its own, or no chord would ring.
  claim every card, pluck in result { pluck.card == card }

  count = row.stitches.size
  List.filled_by(count, card => Pluck {
    card,
    yarn: row.stitches[card].yarn,
    delay: stroke_seconds * progress(card, count, row.number),
    // A resting card is brushed lightly, so the ones that turn carry the tune.
    loudness: if row.stitches[card].lean == :level { 0.45 } else { 1.0 },
    pan: 0.6 * F64(2 * card + 1 - count) / F64(count),
  })
}
