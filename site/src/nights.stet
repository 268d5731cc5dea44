// The match nights on the trace.
import time
import ./trace { Trace, gap }

// `first` is the index of the night's first match, and `size` is how many it has.
pub data Night { season: Text, date: time.Date, key first: Size, size: Size, start: Int, end: Int }

// The night that's nearest to a position. There has to be one.
pub fn night_at(nights: [Night], position: F64) -> read Night {
  nights[max(nights.partition_point(night => F64(night.start) - F64(gap) / 2.0 < position) - 1, 0)]
}

pub fn nights_of(trace: Trace) -> List<Night> {
  var nights = List<Night>()
  for index, it in trace.matches {
    (season, date) = (it.story.fixture.season, it.story.fixture.date)
    if edit nights.last() is some(night) and night.date == date and night.season == season {
      night.size += 1
      night.end = it.end
    } else {
      nights.push(Night { season, date, first: index, size: 1, start: it.start, end: it.end })
    }
  }

  nights
}
