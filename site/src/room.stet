// Whether words have room on the trace.
import ./scale { Scale, margin }

// A generous guess at a letter's width, since nothing is measured.
const letter_pixels = 7.5

pub fn text_pixels(text: Str) -> F64 { F64(text.char_count()) * letter_pixels }

// A stretch of the axis, cut down to the part that's inside the picture's margins.
pub data Room { left: F64, right: F64 }

pub fn Room.new(scale: Scale, from: Int, to: Int) -> Room {
  Room { left: max(scale.x(from), margin), right: min(scale.x(to), scale.pixels - margin) }
}

pub fn Room.middle(self) -> F64 { (@left + @right) / 2.0 }

pub fn Room.fits(self, text: Str) -> Bool { text_pixels(text) <= @right - @left }
