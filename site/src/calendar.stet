// From afar, each night has a band and a date, and each match its result once there's room.
import ./frame { Scale, margin, picture_height, trace_bottom, trace_top }
import ./labels { Room }
import ./nights { Night }
import ./plot { matches_in_picture }
import ./reading
import ./trace { gap }
import ./words

// The least distance between the middles of two dates.
const date_pixels = 56.0

// Narrower bands than this would be only stripes.
const band_pixels = 8.0

const dates_row = picture_height - 8.0

// Every other night is shaded.
fn bands(nights: [Night], scale: Scale) -> Text {
  var path = ""
  if F64(reading.trace.length()) * scale.step() < band_pixels * F64(nights.size) { return path }
  for index, night in nights {
    reach = scale.step() * F64(gap) / 2.0
    left = max(scale.x(night.start) - reach, 0.0)
    right = min(scale.x(night.end) + reach, scale.pixels)
    if index % 2 == 0 and left < right {
      path.add(
        "M{left.to_fixed(1)} {trace_top}H{right.to_fixed(1)}V{picture_height}H{left.to_fixed(1)}Z"
      )
    }
  }

  path
}

// The nights in the picture whose dates have room. They're picked from the start of the trace, so
// that the same ones stay as it moves.
fn dated(nights: [Night], scale: Scale) -> List<Night> {
  var picked = List<Night>(), last: F64? = none
  for night in nights {
    middle = (scale.x(night.start) + scale.x(night.end)) / 2.0
    if last is some(x) and middle - x < date_pixels { continue }
    last = middle
    if scale.x(night.end) > margin and scale.x(night.start) < scale.pixels - margin {
      picked.push(night)
    }
  }

  picked
}

fn fits_whole_date(room: Room, night: Night) -> Bool { room.fits(words.day(night.date) + "    ") }

pub view Calendar(scale: Scale) {
  live nights = dated(reading.nights, scale)

  // The dates are all alike. This goes by each night's whole width, so that the years don't come
  // and go as one is dragged over the edge.
  live has_years = @nights.all(night => {
    fits_whole_date(Room { left: scale.x(night.start), right: scale.x(night.end) }, night)
  })

  <path class="bands" d={bands(reading.nights, scale)}/>
  for night in @nights {
    <Date night={night} has_year={@has_years} scale={scale}/>
  }
  if not scale.is_by_night { <Results scale={scale}/> }
}

view Results(scale: Scale) {
  for index in matches_in_picture(reading.trace, scale) {
    shown = reading.trace.matches[index]
    room = Room(scale, shown.start - gap / 2, shown.end + gap / 2)
    long = words.match_score(shown.story)
    short = words.games_won(shown.story, shown.top)
    if room.fits(long) {
      <text class="result" x={room.middle()} y={trace_bottom + 37.0}>{long}</text>
    } else if shown.story.size > 1 and room.fits(" {short} ") {
      <text class="result" x={room.middle()} y={trace_bottom + 37.0}>{short}</text>
    }
  }
}

view Date(night: Night, has_year: Bool, scale: Scale) {
  room = Room(scale, night.start, night.end)
  middle = (scale.x(night.start) + scale.x(night.end)) / 2.0
  x = if fits_whole_date(room, night) { room.middle() } else { middle }

  if x < margin or x > scale.pixels - margin { return }

  if has_year {
    <text class="date" x={x} y={dates_row}>{words.day(night.date)}</text>
  } else {
    <path class="tick" d="M{x.to_fixed(1)} {dates_row - 17.0}v5"/>
    <text class="date" x={x} y={dates_row}>{words.day_and_month(night.date)}</text>
  }
}
