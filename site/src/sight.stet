// Finding one's way round the trace, from all the seasons down to a deal. Apart from
// `Sight.whole`, these are for a trace that has at least one game.
import ./frame { Frame, nearest_step }
import ./game { counts_in_a_deal }
import ./nights { Night }
import ./trace { MatchSpan, Span, Trace }

// A wide level takes in many matches, and each of the others is about the one in the middle.
pub table Level | title: Str | is_wide: Bool {
  league        | "League"   | true
  season        | "Season"   | true
  whole_match   | "Match"    | false
  game          | "Game"     | false
  deal          | "Deal"     | false
}

// `anchor` is the position that the reader last went to, so that zooming out and in returns there.
pub data Sight { frame: Frame, level: Level, anchor: Int? = none }

pub fn Sight.whole(trace: Trace) -> Sight {
  Sight { frame: Frame.between(0, trace.length()), level: :league }
}

// Shows the season, match, game or deal that has the count which starts at this position.
pub fn Sight.at(trace: Trace, level: Level, position: Int) -> Sight {
  index = trace.index_at(F64(position))
  span = trace.spans[index]
  deal_start = span.start + deal_at(span, position) * counts_in_a_deal
  (from, to) = match level {
    :league => (0, trace.length())
    :season => season_bounds(trace, index)
    :whole_match => (trace.match_of(span).start, trace.match_of(span).end)
    :game => (span.start, span.end())
    :deal => (deal_start, deal_start + counts_in_a_deal)
  }

  Sight { frame: Frame.between(from, max(to, from + counts_in_a_deal)), level, anchor: position }
}

// The number of the deal that's nearest to a position.
fn deal_at(span: Span, position: Int) -> Int {
  min(span.counted_at(position), max(span.story.size() - 1, 0)) / counts_in_a_deal
}

pub fn season_bounds(trace: Trace, index: Size) -> (Int, Int) {
  season = trace.spans[index].story.game.season
  var first = index, last = index
  while first > 0 and trace.spans[first - 1].story.game.season == season { first -= 1 }
  while trace.spans.get(last + 1)?.story.game.season == season { last += 1 }
  (trace.spans[first].start, trace.spans[last].end())
}

// Shows as much of a frame as is on the trace. A change of width takes the level that it's most
// like.
pub fn Sight.reframed(self, trace: Trace, wanted: Frame) -> Sight {
  length = F64(trace.length())
  width = wanted.width().clamp(F64(counts_in_a_deal), length)
  from = (wanted.middle() - width / 2.0).clamp(0.0, length - width)
  frame = Frame { from, to: from + width }
  level = if (width - @frame.width()).abs() < 1e-6 { @level } else { level_like(trace, frame) }
  anchor = if level.is_wide { @anchor } else { nearest_step(frame.middle() - 0.5) }
  Sight { frame, level, anchor }
}

fn level_like(trace: Trace, frame: Frame) -> Level {
  if frame.width() >= F64(trace.length()) { return :league }
  if frame.width() <= F64(2 * counts_in_a_deal) { return :deal }
  index = trace.index_at(frame.middle())
  if frame.width() <= 1.5 * F64(trace.spans[index].story.size()) { return :game }
  nearest = trace.match_of(trace.spans[index])
  if frame.width() <= 1.5 * F64(nearest.end - nearest.start) { return :whole_match }
  (from, to) = season_bounds(trace, index)
  if frame.width() <= 1.2 * F64(to - from) { :season } else { :league }
}

// Magnifies the trace by `factor`, keeping the position `pivot` where it is in the picture.
pub fn Sight.zoomed(self, trace: Trace, factor: F64, pivot: F64) -> Sight {
  width = (@frame.width() / factor).clamp(F64(counts_in_a_deal), F64(trace.length()))
  from = pivot - (pivot - @frame.from) * width / @frame.width()
  @reframed(trace, Frame { from, to: from + width })
}

pub fn Sight.can_zoom_in(self) -> Bool { @frame.width() > F64(counts_in_a_deal) + 0.01 }

pub fn Sight.panned(self, trace: Trace, steps: F64) -> Sight {
  @reframed(trace, Frame { from: @frame.from + steps, to: @frame.to + steps })
}

// The positions at the frame's two edges.
pub fn Sight.edges(self) -> (Int, Int) { (nearest_step(@frame.from), nearest_step(@frame.to)) }

// The index of the game that's nearest to the middle of the frame.
fn Sight.middle_index(self, trace: Trace) -> Size { trace.index_at(@frame.middle()) }

pub fn Sight.middle_game(self, trace: Trace) -> read Span { trace.spans[@middle_index(trace)] }

pub fn Sight.middle_match(self, trace: Trace) -> read MatchSpan {
  trace.match_of(@middle_game(trace))
}

// The number of the middle game's deal that's nearest to the middle of the frame.
pub fn Sight.middle_deal(self, trace: Trace) -> Int {
  deal_at(@middle_game(trace), nearest_step(@frame.middle() - 0.5))
}

// The position that the reader went to, while that's still in the frame.
pub fn Sight.chosen(self) -> Int? {
  (from, to) = @edges()
  anchor = try @anchor
  if from <= anchor < to { anchor } else { none }
}

// The seasons that are in view, in the trace's order. Between two games, it's the nearer one's.
pub fn Sight.seasons(self, trace: Trace) -> List<Text> {
  (from, to) = @edges()
  var indexes = trace.indexes_between(from, to)
  if indexes.is_empty() { indexes.push(@middle_index(trace)) }
  Set.of(indexes.map(index => trace.spans[index].story.game.season)).keys()
}

// The season that the tables cover.
pub fn Sight.latest_season(self, trace: Trace) -> Text {
  @seasons(trace).last() else panic("a season is always in view")
}

// The index of the game to tell of: the one that the reader went to, or else the best comeback.
pub fn Sight.featured(self, trace: Trace) -> Size {
  if @chosen() is some(position) { return trace.index_at(F64(position)) }
  (from, to) = @edges()
  best = trace.comebacks(trace.indexes_between(from, to)).first()
  best?.index else @middle_index(trace)
}

// Where a game turned, or its latest count if it isn't over.
pub fn heart_of(span: Span) -> Int {
  span.start + (span.story.verdict()?.turning_point else max(span.story.size() - 1, 0))
}

// Shows a match, from where it turned, or else from the heart of its latest game.
pub fn Sight.of_match(trace: Trace, shown: MatchSpan) -> Sight {
  heart = if shown.verdict?.turning_point is some(spot) {
    trace.spans[shown.first + spot.game].start + spot.place
  } else {
    heart_of(trace.spans[shown.first + shown.story.games.size - 1])
  }

  Sight.at(trace, :whole_match, heart)
}

// Shows the whole of the season that has this game, and picks out none of its games.
pub fn Sight.of_season(trace: Trace, span: Span) -> Sight {
  Sight { ..Sight.at(trace, :season, span.start), anchor: none }
}

// A night is seen as a short stretch of its season.
pub fn Sight.of_night(night: Night) -> Sight {
  to = max(night.end, night.start + counts_in_a_deal)
  Sight { frame: Frame.between(night.start, to), level: :season }
}

pub fn Sight.at_level(self, trace: Trace, level: Level) -> Sight {
  Sight.at(trace, level, @chosen() else heart_of(trace.spans[@featured(trace)]))
}

// A tap goes to the match that's under it, then to a game, and then to a deal. A match of one game
// is passed over.
pub fn Sight.tapped(self, trace: Trace, position: F64) -> Sight {
  index = trace.index_at(position)
  span = trace.spans[index]
  under = trace.match_of(span)
  is_in_a_game = @level is :game | :deal
  is_open = @level == :whole_match and under.first == @middle_match(trace).first
  if not is_in_a_game and not is_open and under.story.size > 1 {
    return Sight.of_match(trace, under)
  }

  if not is_in_a_game or index != @featured(trace) { return Sight.at(trace, :game, heart_of(span)) }

  deal = deal_at(span, nearest_step(position - 0.5))
  Sight.at(trace, :deal, span.start + deal * counts_in_a_deal)
}

pub type Direction = earlier | later

// Returns the season, match, game or deal before or after this one, if there is one.
pub fn Sight.beside(self, trace: Trace, direction: Direction) -> Sight? {
  index = @middle_index(trace)
  span = trace.spans[index]
  way = if direction == :later { 1 } else { -1 }
  match @level {
    :league => none
    :season => {
      season = span.story.game.season
      var other: Int = index
      while (try trace.spans.get(other)).story.game.season == season { other += way }
      Sight.of_season(trace, trace.spans[other])
    }
    :whole_match => Sight.of_match(trace, try trace.matches.get(span.match_index + way))
    :game => Sight.at(trace, :game, heart_of(try trace.spans.get(index + way)))
    :deal => {
      start = span.start + (@middle_deal(trace) + way) * counts_in_a_deal
      if span.start <= start < span.end() { return Sight.at(trace, :deal, start) }
      other = try trace.spans.get(index + way)
      Sight.at(
        trace,
        :deal,
        if direction == :later { other.start } else { max(other.end() - 1, other.start) },
      )
    }
  }
}
