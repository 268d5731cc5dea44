// The league's games laid end to end along one axis, on which each count is one step long.
import ./account { Account, account_of, holes, swings }
import ./fixture { Match, MatchGames }
import ./game { Game, Kind, Side }
import ./league { Entry, League }
import ./match_story { MatchStory, MatchVerdict }
import ./odds { Odds }
import ./race { Race }
import ./records { Records }
import ./story { Chance, Story }

// The steps between one game and the next. The chance starts afresh there, which isn't a swing.
pub const gap = 5

spec fn tells(told: MatchStory, played: Match, league: League) -> Bool {
  told.fixture == played.fixture
    and told.games.map(story => story.game) == played.games
    and told.size == max(played.games.size, league.games_in_a_match(played.fixture.season) else 0)
    and every story in told.games { story.race == Race(story.game.counts(), story.game.target) }
}

// Tells each of the league's games once, in the league's order, and raced to its own target.
pub fn stories_of(league: League, records: Records) -> List<MatchStory> {
  claim result.size == league.in_order().size
  claim every index, played in league.in_order() { tells(result[index], played, league) }
  claim is_permutation(result.flat_map(it => it.games).map(story => story.game), league.games)

  odds = Odds(records, league.games.map(game => game.target).max() else 1)
  var stories = List<MatchStory>(), size: MatchGames? = none
  matches = league.in_order()
  for done, played in matches {
    invariant stories.size == done
    invariant done == 0 or size == league.games_in_a_match(matches[done - 1].fixture.season)
    invariant every index, told in stories { tells(told, matches[index], league) }
    invariant stories.flat_map(it => it.games).map(story => story.game)
      == matches[..done].flat_map(it => it.games)

    season = played.fixture.season
    if stories.last()?.fixture.season != season { size = league.games_in_a_match(season) }
    stories.push(MatchStory(played, size, odds))
  }

  stories
}

// Whose chance is wanted: a team's in the games that it played, or every home side's.
pub type Viewpoint = home_sides | team(Text)

pub fn Viewpoint.side_in(self, game: Game) -> Side? {
  claim if self is :home_sides { result == some(:home) }
  claim if self is :team(name) {
    (result is none) == (game.home != name and game.away != name)
      and if result is some(side) { game.name(side) == name }
  }

  match self {
    :home_sides => :home
    :team(name) => if game.home == name { :home } else if game.away == name { :away } else { none }
  }
}

// A game's place on the axis. `top` is the side whose wins are drawn at the top, and `number` is
// how many of its match's games come before it.
pub data Span { story: Story, start: Int, top: Side, match_index: Size, number: Size }

pub fn Span.end(self) -> Int { @start + @story.size() }

// How many of this game's counts come before a position.
pub fn Span.counted_at(self, position: Int) -> Size {
  claim result == max(0, min(position, @start + @story.size()) - @start)

  if position <= @start { 0 } else { min(position - @start, @story.size()) }
}

// The place of the count that's drawn across a position, if any is.
pub fn Span.place_at(self, position: F64) -> Size? {
  place = try (position - F64(@start)).floor().to_int()
  if 0 <= place < @story.size() { place } else { none }
}

// A match's place on the axis. `first` is the index of its first game.
pub data MatchSpan {
  story: MatchStory,
  verdict: MatchVerdict?,
  first: Size,
  start: Int,
  end: Int,
  top: Side,
}

pub type Trace { pub readonly spans: List<Span>, pub readonly matches: List<MatchSpan> }

// The games so far are apart, in order and the right way up, and the next would begin at `next`.
spec fn are_laid_out(spans: [Span], viewpoint: Viewpoint, next: Int) -> Bool {
  next == (if spans.size == 0 { 0 } else { spans[spans.size - 1].end() + gap })
    and (every span in spans {
      viewpoint.side_in(span.story.game) == some(span.top) and 0 <= span.start and span.end() < next
    })
    and every later in 1..spans.size { spans[later - 1].end() < spans[later].start }
}

spec fn is_in_its_match(span: Span, matches: [MatchSpan]) -> Bool {
  whole = matches.get(span.match_index) else return false
  whole.top == span.top
    and span.number < whole.story.games.size
    and whole.story.games[span.number] == span.story
}

pub fn Trace.new(stories: [MatchStory], viewpoint: Viewpoint) -> Trace {
  claim result.spans.map(span => span.story)
    == stories.flat_map(it => it.games).filter(story => viewpoint.side_in(story.game) is not none)
  claim every span in result.spans { viewpoint.side_in(span.story.game) == some(span.top) }
  claim every span in result.spans { 0 <= span.start and span.end() < result.length() }
  claim every later in 1..result.spans.size {
    result.spans[later - 1].end() < result.spans[later].start
  }

  // Each game is drawn with its own match's chances, and for the same side.
  claim every span in result.spans { is_in_its_match(span, result.matches) }

  var spans = List<Span>(), matches = List<MatchSpan>(), start = 0
  for done, told in stories {
    invariant spans.map(span => span.story) == stories[..done]
      .flat_map(it => it.games)
      .filter(story => viewpoint.side_in(story.game) is not none)
    invariant are_laid_out(spans, viewpoint, start)
    invariant every span in spans { is_in_its_match(span, matches) }

    prove every story in told.games {
      viewpoint.side_in(story.game) == viewpoint.side_in(told.games[0].game)
    }

    top = viewpoint.side_in(told.games[0].game) else continue
    (first, opening) = (spans.size, start)
    spec before = spans
    for number, story in told.games {
      invariant spans.map(span => span.story)
        == before.map(span => span.story) + told.games[..number]
      invariant are_laid_out(spans, viewpoint, start)
      invariant spans.size == first + number and spans[..first] == before
      invariant every index in first..spans.size {
        spans[index].match_index == matches.size
          and spans[index].number == index - first
          and spans[index].top == top
          and spans[index].story == told.games[index - first]
      }

      spans.push(Span { story, start, top, match_index: matches.size, number })
      start += story.size() + gap
    }

    verdict = told.verdict()
    matches.push(MatchSpan { story: told, verdict, first, start: opening, end: start - gap, top })
  }

  Trace { spans, matches }
}

pub fn Trace.match_of(self, span: Span) -> read MatchSpan { @matches[span.match_index] }

// Which chance is drawn: that of winning each game, or each match.
pub type Measure = of_game | of_match

// The top side's chance, after this many of a game's counts.
pub fn Trace.chance(self, measure: Measure, span: Span, counted: Size) -> Chance {
  match measure {
    :of_game => span.story.chance(span.top, counted)
    :of_match => @match_of(span).story.chance(span.top, span.number, counted)
  }
}

pub fn Trace.swing(self, measure: Measure, span: Span, place: Size) -> Int {
  @chance(measure, span, place + 1) - @chance(measure, span, place)
}

// The place where a game turned, or where its match did if that was in this game.
pub fn Trace.turning_point(self, measure: Measure, span: Span) -> Size? {
  if measure == :of_game { return span.story.verdict()?.turning_point }
  spot = try @match_of(span).verdict?.turning_point
  if spot.game == span.number { spot.place } else { none }
}

pub fn Trace.length(self) -> Int { (@spans.last()?.end() else 0) + gap }

// Returns the index of the game that's nearest to a position. The trace mustn't be empty.
pub fn Trace.index_at(self, position: F64) -> Size {
  max(@spans.partition_point(span => F64(span.start) - F64(gap) / 2.0 < position) - 1, 0)
}

pub fn Trace.span_at(self, position: F64) -> read Span { @spans[@index_at(position)] }

// Games that are alike stand on the trace in the order of entry, as they do in the league.
pub fn Trace.entry_at(self, index: Size) -> Entry {
  game = @spans[index].story.game
  Entry { game, twin: @spans[..index].count(span => span.story.game == game) }
}

pub fn Trace.span_of(self, entry: Entry) -> Span? {
  alike = @spans.filter(span => span.story.game == entry.game)
  alike.get(entry.twin)
}

// The indexes of the games that have a count between two positions.
pub fn Trace.indexes_between(self, from: Int, to: Int) -> List<Size> {
  claim every index in result { index < @spans.size }
  claim every later in 0..result.size {
    every earlier in 0..later { result[earlier] < result[later] }
  }

  claim every index, span in @spans {
    result.has(index) == (max(from, span.start) < min(to, span.start + span.story.size()))
  }

  var indexes = List<Size>()
  for index, span in @spans {
    if span.counted_at(from) < span.counted_at(to) { indexes.push(index) }
  }

  indexes
}

// How much the chance changed between two positions, within one game.
spec fn change(span: Span, viewpoint: Viewpoint, from: Int, to: Int) -> Int {
  side = viewpoint.side_in(span.story.game) else return 0
  span.story.chance(side, span.counted_at(to)) - span.story.chance(side, span.counted_at(from))
}

// How far the side's peg moved between two positions, within one game.
spec fn progress(span: Span, viewpoint: Viewpoint, from: Int, to: Int) -> Int {
  side = viewpoint.side_in(span.story.game) else return 0
  scores = span.story.race.scores
  scores[span.counted_at(to)].of(side) - scores[span.counted_at(from)].of(side)
}

// What one kind of points did to the chance between two positions, within one game.
spec fn change_by(kind: Kind, span: Span, viewpoint: Viewpoint, from: Int, to: Int) -> Int {
  side = viewpoint.side_in(span.story.game) else return 0
  (first, last) = (span.counted_at(from), span.counted_at(to))
  swings(span.story, side, side, kind, first, last)
    + swings(span.story, side, side.other(), kind, first, last)
}

// What the side's own points of one kind did to its chance between two positions, within one game.
spec fn own_change_by(kind: Kind, span: Span, viewpoint: Viewpoint, from: Int, to: Int) -> Int {
  side = viewpoint.side_in(span.story.game) else return 0
  swings(span.story, side, side, kind, span.counted_at(from), span.counted_at(to))
}

// How far one kind of points moved the side's peg between two positions, within one game.
spec fn progress_by(kind: Kind, span: Span, viewpoint: Viewpoint, from: Int, to: Int) -> Int {
  side = viewpoint.side_in(span.story.game) else return 0
  holes(span.story, side, kind, span.counted_at(from), span.counted_at(to))
}

// Totals the counts between two cursors, which may be in different games and in either order.
pub fn Trace.account(self, viewpoint: Viewpoint, one: Int, other: Int) -> Account {
  claim result.net()
    == @spans.sum(span => change(span, viewpoint, min(one, other), max(one, other)))
  claim result.points.total()
    == @spans.sum(span => progress(span, viewpoint, min(one, other), max(one, other)))
  claim every kind: Kind {
    result.swing(kind)
      == @spans.sum(span => change_by(kind, span, viewpoint, min(one, other), max(one, other)))
  }

  claim every kind: Kind {
    result.own.of(kind)
      == @spans.sum(span => own_change_by(kind, span, viewpoint, min(one, other), max(one, other)))
  }

  claim every kind: Kind {
    result.points.of(kind)
      == @spans.sum(span => progress_by(kind, span, viewpoint, min(one, other), max(one, other)))
  }

  var total = Account {}
  for span in @spans {
    side = viewpoint.side_in(span.story.game) else continue
    (from, to) = (span.counted_at(min(one, other)), span.counted_at(max(one, other)))
    total = total.plus(account_of(span.story, side, from, to))
  }

  total
}

// Returns the finished games among these, beginning with the win from the least chance.
pub fn Trace.comebacks(self, indexes: [Size]) -> List<Comeback> {
  claim every later in 1..result.size { result[later - 1].lowest <= result[later].lowest }
  claim is_permutation(
    result.map(comeback => comeback.index),
    indexes.filter(index => @spans[index].story.race.winner() is not none),
  )
  claim every comeback in result {
    @spans[comeback.index].story.verdict() is some(verdict) and comeback.lowest == verdict.lowest
  }

  var found = List<Comeback>()
  for place, index in indexes {
    invariant found.map(comeback => comeback.index)
      == indexes[..place].filter(it => @spans[it].story.race.winner() is not none)

    verdict = @spans[index].story.verdict() else continue
    found.push(Comeback { index, lowest: verdict.lowest })
  }

  found.sorted_by(comeback => comeback.lowest)
}

pub data Comeback { key index: Size, lowest: Int }
