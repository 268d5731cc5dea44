// The whole trace in miniature, with a tick for each win. Dragging along it moves the view.
import ./plot { point }
import ./reading
import ./scale { measure_from_afar }
import ./story { certain }
import ./trace { Trace }

const width = 1000.0
const height = 28.0

var is_held = false

// A tick points to its winner's end of the axis, and is longer for a greater comeback.
fn tick(trace: Trace, start: Int, end: Int, lowest: Int, is_top_winner: Bool) -> Text {
  x = width * F64(start + end) / 2.0 / F64(trace.length())
  length = height / 2.0 * (1.0 - 1.4 * F64(lowest) / F64(certain))
  way = if is_top_winner { -1.0 } else { 1.0 }
  "M{point(x, height / 2.0)}v{(way * max(length, 2.0)).to_fixed(1)}"
}

fn ticks(trace: Trace) -> Text {
  var path = ""
  if measure_from_afar(trace) == :of_match {
    for it in trace.matches {
      verdict = it.verdict else continue
      path.add(tick(trace, it.start, it.end, verdict.lowest, verdict.winner == it.top))
    }
  } else {
    for span in trace.spans {
      verdict = span.story.verdict() else continue
      path.add(tick(trace, span.start, span.end(), verdict.lowest, verdict.winner == span.top))
    }
  }

  path
}

fn centre_on(event: PointerEvent) {
  if not @is_held { return }
  position = F64(reading.trace.length()) * event.x / event.width
  reading.jump_to(reading.sight.panned(reading.trace, position - reading.sight.frame.middle()))
}

pub view Overview() {
  live path = ticks(reading.trace)
  live step = width / F64(reading.trace.length())

  <svg
    class="overview"
    viewBox="0 0 {width} {height}"
    preserveAspectRatio="none"
    aria-hidden="true"
    on.pointerdown={
      @is_held = event.button == 0
      centre_on(event)
    }
    on.pointermove={centre_on(event)}
    on.pointerup={@is_held = false}
    on.pointercancel={@is_held = false}
  >
    <path d={@path}/>
    <rect
      x={reading.drawn_frame.from * @step}
      width={reading.drawn_frame.width() * @step}
      y="0"
      height={height}
    />
  </svg>
}
