// Keeping the reader's place when they follow another team, whose trace has other games.
import ./league { Entry }
import ./sight { Sight, heart_of }
import ./trace { Span, Trace }

// `season` is the one that the tables covered. `entry` is the featured game, which began at
// `start`, and the reader was `place` counts into it.
pub type Bookmark { sight: Sight, season: Text, entry: Entry, start: Int, place: Size }

pub fn Bookmark.new(sight: Sight, trace: Trace) -> Bookmark {
  index = sight.featured(trace)
  span = trace.spans[index]
  last_place = max(span.story.size() - 1, 0)
  Bookmark {
    sight,
    season: sight.latest_season(trace),
    entry: trace.entry_at(index),
    start: span.start,
    place: min(span.counted_at(sight.chosen() else heart_of(span)), last_place),
  }
}

// League stays League. Any other view is kept if it can be, or else gives way to the whole of the
// tables' season, or to League if the team missed that season. Returns none for League.
pub fn Bookmark.sight_in(self, trace: Trace) -> Sight? {
  if @sight.level == :league { return none }
  if @same_view(trace) is some(kept) { return kept }
  Sight.of_season(trace, try @opening_game(trace))
}

// The view can be kept if the team played in the game, unless that would change the tables' season.
// At Season it's the whole season either way, but this way the same game is told of.
fn Bookmark.same_view(self, trace: Trace) -> Sight? {
  span = try trace.span_of(@entry)
  centred = Sight.at(trace, @sight.level, span.start + @place)
  if @keeps_tables(centred, trace) { return centred }

  // The view took in a later season than the game's, and the tables were that season's.
  if @sight.level == :season { return none }

  // If the team missed that season, no view could keep its tables.
  if @opening_game(trace) is none { return centred }
  dragged = @sight.panned(trace, F64(span.start - @start))
  if dragged.level == @sight.level and @keeps_tables(dragged, trace) { dragged } else { none }
}

fn Bookmark.keeps_tables(self, sight: Sight, trace: Trace) -> Bool {
  sight.latest_season(trace) == @season
}

// The team's first game in the tables' season, if it played in it.
fn Bookmark.opening_game(self, trace: Trace) -> read Span? {
  trace.spans.first_where(span => span.story.game.season == @season)
}
