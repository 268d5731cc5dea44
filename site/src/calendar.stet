// From afar, each night has a band and a date, and each match its result once there's room.
import ./nights { Night }
import ./plot { matches_in_picture }
import ./reading
import ./room { Room, text_pixels }
import ./scale { Scale, margin, picture_height, trace_bottom, trace_top }
import ./trace { gap }
import ./words

// The least distance between the middles of two dates.
const date_pixels = 56.0

// Narrower bands than this would be only stripes.
const band_pixels = 8.0

const dates_row = picture_height - 8.0

// Every other night is shaded.
fn bands(nights: [Night], scale: Scale) -> Text {
  var path = ""
  if F64(reading.trace.length()) * scale.step() < band_pixels * F64(nights.size) { return path }
  for index, night in nights {
    reach = scale.step() * F64(gap) / 2.0
    left = max(scale.x(night.start) - reach, 0.0)
    right = min(scale.x(night.end) + reach, scale.pixels)
    if index % 2 == 0 and left < right {
      path.add(
        "M{left.to_fixed(1)} {trace_top}H{right.to_fixed(1)}V{picture_height}H{left.to_fixed(1)}Z"
      )
    }
  }

  path
}

// The nights in the picture whose dates have room. They're picked from the start of the trace, so
// that the same ones stay as it moves.
fn dated(nights: [Night], scale: Scale) -> List<Night> {
  var picked = List<Night>(), last: F64? = none
  for night in nights {
    middle = (scale.x(night.start) + scale.x(night.end)) / 2.0
    if last is some(x) and middle - x < date_pixels { continue }
    last = middle
    if scale.x(night.end) > margin and scale.x(night.start) < scale.pixels - margin {
      picked.push(night)
    }
  }

  picked
}

fn fits_whole_date(room: Room, night: Night) -> Bool { room.fits(words.day(night.date) + "    ") }

// A night's date as it's drawn, with its middle at `x`.
data Date { night: Night, text: Text, x: F64, has_year: Bool }

fn dates_in_picture(scale: Scale) -> List<Date> {
  nights = dated(reading.nights, scale)

  // The dates are all alike. This goes by each night's whole width, so that the years don't come
  // and go as one is dragged over the edge.
  has_year = nights.all(night => {
    fits_whole_date(Room { left: scale.x(night.start), right: scale.x(night.end) }, night)
  })

  nights.filter_map(night => {
    room = Room(scale, night.start, night.end)
    middle = (scale.x(night.start) + scale.x(night.end)) / 2.0
    x = if fits_whole_date(room, night) { room.middle() } else { middle }
    if x < margin or x > scale.pixels - margin { return none }
    text = if has_year { words.day(night.date) } else { words.day_and_month(night.date) }
    some(Date { night, text, x, has_year })
  })
}

// The night whose date is drawn across `x`, if any is.
pub fn night_dated_at(scale: Scale, x: F64) -> Night? {
  dates = dates_in_picture(scale)
  nearest = try dates.min_by(date => (date.x - x).abs())
  reach = text_pixels(nearest.text) / 2.0
  if (nearest.x - x).abs() <= reach { nearest.night } else { none }
}

pub view Calendar(scale: Scale) {
  <path class="bands" d={bands(reading.nights, scale)}/>
  for date in dates_in_picture(scale) key date.night.first {
    if not date.has_year {
      <path class="tick" d="M{date.x.to_fixed(1)} {dates_row - 17.0}v5"/>
    }
    <text class="date" x={date.x} y={dates_row}>{date.text}</text>
  }
  if scale.drawing != :piles { <Results scale={scale}/> }
}

view Results(scale: Scale) {
  for index in matches_in_picture(reading.trace, scale) {
    shown = reading.trace.matches[index]
    room = Room(scale, shown.start - gap / 2, shown.end + gap / 2)
    long = words.match_score(shown.story)
    short = words.games_won(shown.story, shown.top)
    if room.fits(long) {
      <text class="result" x={room.middle()} y={trace_bottom + 37.0}>{long}</text>
    } else if shown.story.size > 1 and room.fits(" {short} ") {
      <text class="result" x={room.middle()} y={trace_bottom + 37.0}>{short}</text>
    }
  }
}
