// What's under the pointer.
import ./nights { Night, night_at }
import ./reading
import ./scale { Scale, trace_bottom, trace_top }
import ./words

// With this many pixels for a count, the pointer picks out counts and not games.
const step_to_point_at_counts = 8.0

// A night's readout lists this many matches. A click on the night lists them all.
const most_results = 8

// Each but a night is of the game that's nearest to the pointer.
type Subject = night(Night) | whole_match | game | count(place: Size)

fn subject_at(position: F64, scale: Scale) -> Subject {
  if scale.drawing == :piles { return :night(night_at(reading.nights, position)) }
  if scale.step() >= step_to_point_at_counts
      and reading.trace.span_at(position).place_at(position) is some(place) {
    return :count(place)
  }

  if scale.drawing == :matches { :whole_match } else { :game }
}

pub view Highlight(position: F64, scale: Scale) {
  span = reading.trace.span_at(position)
  (from, to) = match subject_at(position, scale) {
    :night(night) => (night.start, night.end)
    :whole_match => (reading.trace.match_of(span).start, reading.trace.match_of(span).end)
    :game => (span.start, span.end())
    :count(place) => (span.start + place, span.start + place + 1)
  }

  <rect
    x={scale.x(from)}
    y={trace_top}
    width={scale.x(to) - scale.x(from)}
    height={trace_bottom - trace_top}
  />
}

pub view Readout(position: F64, scale: Scale) {
  span = reading.trace.span_at(position)
  story = span.story
  x = scale.x(0) + position * scale.step()

  <div class="readout" class.flipped={x > scale.pixels / 2.0} style.left="{x}px">
    match subject_at(position, scale) {
      :night(night) => {
        <strong>{words.day(night.date)}</strong>
        for index in night.first..night.first + min(night.size, most_results) {
          <span>{words.match_score(reading.trace.matches[index].story)}</span>
        }
        if night.size > most_results {
          <span>"and {(night.size - most_results).with_commas()} more"</span>
        }
      }
      :whole_match => {
        whole = reading.trace.match_of(span).story
        <strong>{words.match_score(whole)}</strong>
        <span>{words.day(story.game.date)}</span>
        <span>{words.match_outcome(whole)}</span>
      }
      :game => {
        <strong>{words.score(story.game, story.race.final_score())}</strong>
        <span>{words.occasion(reading.trace, span)}</span>
        match scale.measure() {
          :of_game => <span>{words.outcome(story)}</span>
          :of_match => <span>{words.shift(reading.trace, :of_match, span, 0, story.size())}</span>
        }
      }
      :count(place) => {
        count = story.race.counts[place]
        score = words.score(story.game, story.race.scores[place + 1])
        <strong class="kind-{count.part.kind.name}">{words.count_title(story, place)}</strong>
        <span>"Deal {count.deal + 1} · {score}"</span>
        <span>{words.shift(reading.trace, scale.measure(), span, place, place + 1)}</span>
      }
    }
  </div>
}
