// The sizes that the belt's drawing, the warp's drawing and their style sheets share. They're in
// the drawings' units. app.stet passes them to the style sheets, and style.css sets a unit's size.

// Both drawings are this high, with y = 0 at the middle, so that their threads meet.
pub const drawing_height = 400
pub const drawing_top = -drawing_height / 2

pub const belt_length = 700

// This is the part of the warp from the belt to where the ropes start.
pub const cards_length = 188
