// The part of the trace that's in view, and where that puts things in the picture.
import ./story { certain }
import ./trace { Measure }

pub data Frame { from: F64, to: F64 }

pub fn Frame.between(from: Int, to: Int) -> Frame { Frame { from: F64(from), to: F64(to) } }

pub fn Frame.width(self) -> F64 { @to - @from }

pub fn Frame.middle(self) -> F64 { (@from + @to) / 2.0 }

pub fn nearest_step(position: F64) -> Int { position.round().to_int_clamped(-1 << 40, 1 << 40) }

// The picture's rows, in pixels from its top.
pub const trace_top = 78.0
pub const trace_bottom = 288.0
pub const swings_middle = 372.0
pub const swings_reach = 40.0
pub const picture_height = 436.0

// The frame's edges are drawn this far inside the picture's, to leave room for the axis's labels.
pub const margin = 44.0

// With `is_by_night`, there's no line, and each night's matches are piled up in its place.
pub data Scale { frame: Frame, pixels: F64, measure: Measure = :of_game, is_by_night: Bool = false }

// How many pixels wide one count is.
pub fn Scale.step(self) -> F64 { (@pixels - 2.0 * margin) / @frame.width() }

pub fn Scale.x(self, position: Int) -> F64 { margin + (F64(position) - @frame.from) * @step() }

pub fn Scale.position_at(self, x: F64) -> F64 { @frame.from + (x - margin) / @step() }

pub fn y_of(chance: Int) -> F64 {
  trace_bottom - (trace_bottom - trace_top) * F64(chance) / F64(certain)
}

// A frame that's part of the way to another. It zooms at a steady rate, about the one position
// that's drawn in the same place in both.
pub fn Frame.toward(self, goal: Frame, share: F64) -> Frame {
  width = @width() * (goal.width() / @width()).pow(share)
  growth = goal.width() - @width()
  moved = if growth.abs() < 1.0 { share } else { (width - @width()) / growth }
  from = @from + (goal.from - @from) * moved
  Frame { from, to: from + width }
}
