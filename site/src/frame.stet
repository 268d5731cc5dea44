// The part of the trace that's in view.

pub data Frame { from: F64, to: F64 }

pub fn Frame.between(from: Int, to: Int) -> Frame { Frame { from: F64(from), to: F64(to) } }

pub fn Frame.width(self) -> F64 { @to - @from }

pub fn Frame.middle(self) -> F64 { (@from + @to) / 2.0 }

pub fn nearest_step(position: F64) -> Int { position.round().to_int_clamped(-1 << 40, 1 << 40) }

// A frame that's part of the way to another. It zooms at a steady rate, about the one position
// that's drawn in the same place in both.
pub fn Frame.toward(self, goal: Frame, share: F64) -> Frame {
  width = @width() * (goal.width() / @width()).pow(share)
  growth = goal.width() - @width()
  moved = if growth.abs() < 1.0 { share } else { (width - @width()) / growth }
  from = @from + (goal.from - @from) * moved
  Frame { from, to: from + width }
}
