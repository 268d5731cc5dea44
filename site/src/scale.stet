// What the picture of the trace draws, and where that puts things.
import ./frame { Frame }
import ./sight { Level }
import ./story { certain }
import ./trace { Measure, Trace }

// The picture's rows, in pixels from its top.
pub const trace_top = 78.0
pub const trace_bottom = 288.0
pub const swings_middle = 372.0
pub const swings_reach = 40.0
pub const picture_height = 436.0

// The frame's edges are drawn this far inside the picture's, to leave room for the axis's labels.
pub const margin = 44.0

// From afar, any more games than this couldn't be told apart.
const most_games_from_afar = 40

// The least width at which the usual match's line can be read.
const match_pixels = 28.0

// With this many pixels for a count, there's room to name a game's sides.
const step_for_names = 4.0

// Each drawing but the piles has a line for each match or game, by its `measure`. With `has_names`,
// the sides and the deals or games are named, in place of the seasons and the dates.
pub table Drawing | measure: Measure | has_names: Bool {
  piles           | :of_match        | false
  matches         | :of_match        | false
  named_match     | :of_match        | true
  games           | :of_game         | false
  named_games     | :of_game         | true
}

pub fn measure_from_afar(trace: Trace) -> Measure {
  if trace.spans.size > most_games_from_afar { :of_match } else { :of_game }
}

fn Drawing.of(trace: Trace, level: Level, step: F64) -> Drawing {
  if level == :whole_match { return :named_match }
  if level.is_wide and measure_from_afar(trace) == :of_match {
    is_cramped = step * F64(trace.length()) < match_pixels * F64(trace.matches.size)
    return if is_cramped { :piles } else { :matches }
  }

  if step >= step_for_names { :named_games } else { :games }
}

pub data Scale { frame: Frame, pixels: F64, drawing: Drawing }

pub fn Scale.new(trace: Trace, level: Level, frame: Frame, pixels: F64) -> Scale {
  Scale { frame, pixels, drawing: Drawing.of(trace, level, step_across(frame, pixels)) }
}

// How many pixels wide one count is, in a picture that's this wide.
pub fn step_across(frame: Frame, pixels: F64) -> F64 { (pixels - 2.0 * margin) / frame.width() }

pub fn Scale.step(self) -> F64 { step_across(@frame, @pixels) }

pub fn Scale.measure(self) -> Measure { @drawing.measure }

pub fn Scale.x(self, position: Int) -> F64 { margin + (F64(position) - @frame.from) * @step() }

pub fn Scale.position_at(self, x: F64) -> F64 { @frame.from + (x - margin) / @step() }

pub fn y_of(chance: Int) -> F64 {
  trace_bottom - (trace_bottom - trace_top) * F64(chance) / F64(certain)
}
