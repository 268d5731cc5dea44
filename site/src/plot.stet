// The trace's shapes, as SVG paths.
import ./frame { nearest_step }
import ./scale { Scale, swings_middle, swings_reach, y_of }
import ./story { certain }
import ./trace { Measure, Span, Trace }

// With fewer pixels than this for a count, a game is drawn by its main points alone.
const step_to_draw_game_counts = 0.12

// A match has several games' counts, so it needs more room before they can be told apart.
const step_to_draw_match_counts = 0.7

// With fewer than this, the line is all one colour.
const step_for_colours = 2.0

// `strokes` and `bars` have a path for each kind of points.
pub data Plot {
  line: Text = "",
  area: Text = "",
  strokes: List<Text> = ["", "", ""],
  bars: List<Text> = ["", "", ""],
  fullest_swing: Int,  // The swing that a bar of full length stands for.
}

pub fn Plot.new(trace: Trace, scale: Scale) -> Plot {
  var plot = Plot { fullest_swing: fullest_swing(trace, scale) }
  shown = in_picture(trace, scale)
  match scale.drawing {
    :games | :named_games => {
      for index in shown { plot.add_line(trace, trace.spans[index..index + 1], scale) }
    }
    :matches | :named_match => {
      for index in matches_in_picture(trace, scale) {
        (first, games) = (trace.matches[index].first, trace.matches[index].story.games.size)
        plot.add_line(trace, trace.spans[first..first + games], scale)
      }
    }
    :piles => {}
  }

  for index in shown {
    span = trace.spans[index]
    if has_room_for_counts(scale) {
      for place in 0..span.story.size() { plot.add_count(trace, span, place, scale) }
    } else if trace.turning_point(scale.measure(), span) is some(place) {
      plot.add_count(trace, span, place, scale)
    }
  }

  plot
}

// The indexes of the games that show in the picture, including its margins.
pub fn in_picture(trace: Trace, scale: Scale) -> List<Size> {
  var indexes = List<Size>()
  for index, span in trace.spans {
    if scale.x(span.end()) >= 0.0 and scale.x(span.start) <= scale.pixels { indexes.push(index) }
  }

  indexes
}

pub fn matches_in_picture(trace: Trace, scale: Scale) -> List<Size> {
  var indexes = List<Size>()
  for index, it in trace.matches {
    if scale.x(it.end) >= 0.0 and scale.x(it.start) <= scale.pixels { indexes.push(index) }
  }

  indexes
}

// The largest swing of any game that's in the frame, rounded up to ten percentage points.
fn fullest_swing(trace: Trace, scale: Scale) -> Int {
  var largest = 1
  for index in trace.indexes_between(nearest_step(scale.frame.from), nearest_step(scale.frame.to)) {
    span = trace.spans[index]
    for place in 0..span.story.size() {
      largest = max(largest, trace.swing(scale.measure(), span, place).abs())
    }
  }

  largest.ceil_div(100) * 100
}

pub fn point(x: F64, y: F64) -> Text { "{x.to_fixed(1)} {y.to_fixed(1)}" }

fn corner(trace: Trace, span: Span, counted: Size, scale: Scale) -> Text {
  point(scale.x(span.start + counted), y_of(trace.chance(scale.measure(), span, counted)))
}

fn has_room_for_counts(scale: Scale) -> Bool {
  match scale.measure() {
    :of_game => scale.step() >= step_to_draw_game_counts
    :of_match => scale.step() >= step_to_draw_match_counts
  }
}

// From afar, a line goes through just its opening, its winner's low point, each game's end, and
// both ends of the count where it turned, whose dot is halfway between them.
fn main_points(trace: Trace, span: Span, measure: Measure) -> List<Size> {
  var points: List<Size> = [span.story.size()]
  if measure == :of_game {
    points += [0, span.story.verdict()?.low_point else 0]
  } else {
    if span.number == 0 { points.push(0) }
    if trace.match_of(span).verdict?.low_point is some(low) and low.game == span.number {
      points.push(low.place)
    }
  }

  if trace.turning_point(measure, span) is some(place) { points += [place, place + 1] }
  Set.of(points).keys().sorted()
}

// Draws one line through a game, or through a match's games.
fn Plot.add_line(edit self, trace: Trace, spans: [Span], scale: Scale) {
  corners = spans
    .flat_map(span => {
      counts: List<Size> = if has_room_for_counts(scale) {
        List.filled_by(span.story.size() + 1, counted => counted)
      } else {
        main_points(trace, span, scale.measure())
      }

      counts.map(counted => corner(trace, span, counted, scale))
    })
    .join("L")

  even = y_of(certain / 2)
  (left, right) = (scale.x(spans[0].start), scale.x(spans[spans.size - 1].end()))
  @line.add("M{corners}")
  @area.add("M{point(left, even)}L{corners}L{point(right, even)}Z")
}

fn Plot.add_count(edit self, trace: Trace, span: Span, place: Size, scale: Scale) {
  kind = Int(span.story.race.counts[place].part.kind)
  if scale.step() >= step_for_colours {
    @strokes[kind].add(
      "M{corner(trace, span, place, scale)}L{corner(trace, span, place + 1, scale)}"
    )
  }

  // Only a game in the margin can have a swing that's too large for its bar.
  swing = trace.swing(scale.measure(), span, place)
  share = (F64(swing) / F64(@fullest_swing)).clamp(-1.0, 1.0)
  middle = scale.x(span.start + place) + scale.step() / 2.0
  tip = swings_middle - swings_reach * share
  @bars[kind].add("M{point(middle, swings_middle)}V{tip.to_fixed(1)}")
}
