// What's under the pointer.
import ./nights { night_at }
import ./reading
import ./scale { Scale, trace_bottom, trace_top }
import ./trace { Span }
import ./words

// Closer than this many pixels to a count, the pointer picks out counts and not games.
const step_for_counts = 8.0

// A night's readout lists this many matches. A click on the night lists them all.
const most_results = 8

pub view Highlight(position: F64, scale: Scale) {
  span = reading.trace.spans[reading.trace.index_at(position)]
  (from, to) = if scale.drawing == :piles {
    night = night_at(reading.nights, position)
    (night.start, night.end)
  } else if pointed_count(span, position, scale) is some(place) {
    (span.start + place, span.start + place + 1)
  } else if scale.drawing == :matches {
    (reading.trace.match_of(span).start, reading.trace.match_of(span).end)
  } else {
    (span.start, span.end())
  }

  <rect
    x={scale.x(from)}
    y={trace_top}
    width={scale.x(to) - scale.x(from)}
    height={trace_bottom - trace_top}
  />
}

fn pointed_count(span: Span, position: F64, scale: Scale) -> Size? {
  if scale.step() < step_for_counts { return none }
  span.place_at(position)
}

pub view Readout(position: F64, scale: Scale) {
  span = reading.trace.spans[reading.trace.index_at(position)]
  story = span.story
  x = scale.x(0) + position * scale.step()

  <div class="readout" class.flipped={x > scale.pixels / 2.0} style.left="{x}px">
    if scale.drawing == :piles {
      night = night_at(reading.nights, position)
      <strong>{words.day(night.date)}</strong>
      for index in night.first..night.first + min(night.size, most_results) {
        <span>{words.match_score(reading.trace.matches[index].story)}</span>
      }
      if night.size > most_results {
        <span>"and {(night.size - most_results).with_commas()} more"</span>
      }
    } else if pointed_count(span, position, scale) is some(place) {
      count = story.race.counts[place]
      <strong class="kind-{count.part.kind.name}">{words.count_title(story, place)}</strong>
      <span>"Deal {count.deal + 1} · {words.score(story.game, story.race.scores[place + 1])}"</span>
      <span>{words.shift(reading.trace, scale.measure(), span, place, place + 1)}</span>
    } else if scale.drawing == :matches {
      whole = reading.trace.match_of(span).story
      <strong>{words.match_score(whole)}</strong>
      <span>{words.day(story.game.date)}</span>
      <span>{words.match_outcome(whole)}</span>
    } else {
      <strong>{words.score(story.game, story.race.final_score())}</strong>
      <span>{words.occasion(reading.trace, span)}</span>
      if scale.measure() == :of_game {
        <span>{words.outcome(story)}</span>
      } else {
        <span>{words.shift(reading.trace, :of_match, span, 0, story.size())}</span>
      }
    }
  </div>
}
