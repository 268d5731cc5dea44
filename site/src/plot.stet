// The trace's shapes, as SVG paths.
import ./frame { Scale, nearest_step, swings_middle, swings_reach, y_of }
import ./story { certain }
import ./trace { Span, Trace }

// With fewer pixels than this for a count, a game is drawn by its main points alone.
const step_for_counts = 0.12

// With fewer than this, the line is all one colour.
const step_for_colours = 2.0

// `strokes` and `bars` have a path for each kind of points.
pub data Plot {
  line: Text = "",
  area: Text = "",
  strokes: List<Text> = ["", "", ""],
  bars: List<Text> = ["", "", ""],
  fullest_swing: Int,  // The swing that a bar of full length stands for.
}

pub fn Plot.new(trace: Trace, scale: Scale) -> Plot {
  var plot = Plot { fullest_swing: fullest_swing(trace, scale) }
  for index in in_picture(trace, scale) {
    span = trace.spans[index]
    plot.add_line(span, scale)
    if scale.step() >= step_for_counts {
      for place in 0..span.story.size() { plot.add_count(span, place, scale) }
    } else if span.story.verdict() is some(verdict) {
      plot.add_count(span, verdict.turning_point, scale)
    }
  }

  plot
}

// The indexes of the games that show in the picture, including its margins.
pub fn in_picture(trace: Trace, scale: Scale) -> List<Size> {
  var indexes = List<Size>()
  for index, span in trace.spans {
    if scale.x(span.end()) >= 0.0 and scale.x(span.start) <= scale.pixels { indexes.push(index) }
  }

  indexes
}

// The largest swing of any game that's in the frame, rounded up to ten percentage points.
fn fullest_swing(trace: Trace, scale: Scale) -> Int {
  var largest = 1
  for index in trace.indexes_between(nearest_step(scale.frame.from), nearest_step(scale.frame.to)) {
    story = trace.spans[index].story
    for place in 0..story.size() { largest = max(largest, story.swing(:home, place).abs()) }
  }

  largest.ceil_div(100) * 100
}

pub fn point(x: F64, y: F64) -> Text { "{x.to_fixed(1)} {y.to_fixed(1)}" }

fn corner(span: Span, counted: Size, scale: Scale) -> Text {
  point(scale.x(span.start + counted), y_of(span.story.chance(span.top, counted)))
}

fn Plot.add_line(edit self, span: Span, scale: Scale) {
  size = span.story.size()
  counts: List<Size> = if scale.step() >= step_for_counts {
    List.filled_by(size + 1, counted => counted)
  } else {
    [0, span.story.verdict()?.low_point else 0, size]
  }

  corners = counts.map(counted => corner(span, counted, scale)).join("L")
  even = y_of(certain / 2)
  @line.add("M{corners}")
  @area.add("M{point(scale.x(span.start), even)}L{corners}L{point(scale.x(span.end()), even)}Z")
}

fn Plot.add_count(edit self, span: Span, place: Size, scale: Scale) {
  kind = Int(span.story.race.counts[place].part.kind)
  if scale.step() >= step_for_colours {
    @strokes[kind].add("M{corner(span, place, scale)}L{corner(span, place + 1, scale)}")
  }

  // Only a game in the margin can have a swing that's too large for its bar.
  share = (F64(span.story.swing(span.top, place)) / F64(@fullest_swing)).clamp(-1.0, 1.0)
  middle = scale.x(span.start + place) + scale.step() / 2.0
  tip = swings_middle - swings_reach * share
  @bars[kind].add("M{point(middle, swings_middle)}V{tip.to_fixed(1)}")
}
