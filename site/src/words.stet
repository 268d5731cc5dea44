// How the page words its figures.
import time
import ./game { Game, Kind, Part, Side, dealer_of }
import ./match_story { MatchStory }
import ./sight { Sight }
import ./race { Score }
import ./story { Story }
import ./trace { Measure, Span, Trace, Viewpoint }

const months: List<Text> = [
  "Jan", "Feb", "Mar", "Apr", "May", "Jun", "Jul", "Aug", "Sep", "Oct", "Nov", "Dec",
]

pub fn day(date: time.Date) -> Text { "{day_and_month(date)} {date.year}" }

pub fn day_and_month(date: time.Date) -> Text { "{date.day} {months[date.month - 1]}" }

// Writes the size of a number of tenths.
pub fn tenths(number: Int) -> Text { "{(number.abs() / 10).with_commas()}.{number.abs() % 10}" }

pub fn percent(chance: Int) -> Text { "{tenths(chance)}%" }

pub fn signed(swing: Int) -> Text {
  sign = if swing > 0 { "+" } else if swing < 0 { "−" } else { "" }
  "{sign}{tenths(swing)}"
}

pub table kind_title(kind: Kind) -> Str {
  :play => "Play"
  :hand => "Hands"
  :crib => "Crib"
}

pub table part_title(part: Part) -> Str {
  :pone_play   => "Non-dealer’s play"
  :dealer_play => "Dealer’s play"
  :pone_hand   => "Non-dealer’s hand"
  :dealer_hand => "Dealer’s hand"
  :crib        => "Crib"
}

pub fn owned_by(name: Str) -> Text {
  if name.ends_with("s") { "{name}’" } else { "{name}’s" }
}

pub fn fixture(game: Game) -> Text { "{game.home} v {game.away}" }

// Such as "game 2 of 5". A game that's the whole of its match needs no number.
pub fn game_number(trace: Trace, span: Span) -> Text? {
  size = trace.match_of(span).story.size
  if size == 1 { none } else { "game {span.number + 1} of {size}" }
}

pub fn game_title(trace: Trace, span: Span) -> Text {
  number = game_number(trace, span) else return fixture(span.story.game)
  "{fixture(span.story.game)}, {number}"
}

// Such as "3 Nov 2026 · game 2 of 5".
pub fn occasion(trace: Trace, span: Span) -> Text {
  number = game_number(trace, span) else return day(span.story.game.date)
  "{day(span.story.game.date)} · {number}"
}

// A side's player, or its team if it has none. Two players who share a name have their teams too.
pub fn player(game: Game, side: Side) -> Text {
  name = game.player(side) else return game.name(side)
  if game.player(side.other()) == some(name) { "{name} ({game.name(side)})" } else { name }
}

pub fn score(game: Game, pegs: Score) -> Text { "{game.home} {pegs.home}–{pegs.away} {game.away}" }

// Such as "Fleece 2–1 Crown".
pub fn match_score(story: MatchStory) -> Text {
  games = Score { home: story.wins(:home), away: story.wins(:away) }
  "{score(story.games[0].game, games)}{if story.outcome() == :open { " (open)" } else { "" }}"
}

// Such as "2–1", with this side's games first.
pub fn games_won(story: MatchStory, side: Side) -> Text {
  "{story.wins(side)}–{story.wins(side.other())}"
}

pub fn given_to_non_dealer(games: [Game]) -> Text {
  named = games[..min(games.size, 5)].map(game => "{fixture(game)}, {day(game.date)}")
  rest = if games.size > named.size {
    "; and {(games.size - named.size).with_commas()} more"
  } else {
    ""
  }

  "{games.size.with_noun("game was", "games were")} given to the non-dealer, since the file "
    + "doesn’t say who pegged out first: {named.join("; ")}{rest}."
}

pub fn ignored_columns(headings: [Text]) -> Text {
  count = headings.size.with_noun("column of the file was", "columns of the file were")
  "{count} ignored: {headings.map(heading => "“{heading}”").join(", ")}."
}

pub fn outcome(story: Story) -> Text {
  verdict = story.verdict() else return "Not finished"
  "{story.game.name(verdict.winner)} won from {percent(verdict.lowest)}"
}

pub fn match_outcome(story: MatchStory) -> Text {
  verdict = story.verdict()
    else return if story.outcome() == :drawn { "Drawn" } else { "Still open" }
  "{story.fixture.name(verdict.winner)} won the match from {percent(verdict.lowest)}"
}

// Such as "Fleece’s crib", or by player "Ann’s crib".
pub fn count_name(story: Story, place: Size, by_player: Bool = false) -> Text {
  count = story.race.counts[place]
  name = if by_player { player(story.game, count.side) } else { story.game.name(count.side) }
  "{owned_by(name)} {count.part.kind.name}"
}

// Such as "Fleece’s crib of 12", which also says so if the game ended partway through it.
pub fn count_title(story: Story, place: Size, by_player: Bool = false) -> Text {
  (points, pegged) = (story.race.counts[place].points, story.race.pegged(place))
  needed = if pegged < points { " ({pegged} needed)" } else { "" }
  "{count_name(story, place, by_player: by_player)} of {points}{needed}"
}

// How the top side's chance moved between two moments of a game.
pub fn shift(trace: Trace, measure: Measure, span: Span, from: Size, to: Size) -> Text {
  (before, after) = (trace.chance(measure, span, from), trace.chance(measure, span, to))
  name = span.story.game.name(span.top)
  whose = if measure == :of_game { name } else { "{owned_by(name)} match chance" }
  "{whose} {percent(before)} → {percent(after)} ({signed(after - before)})"
}

// Says where a cursor is.
pub fn moment(trace: Trace, position: Int, by_player: Bool = false) -> Text {
  span = trace.span_at(F64(position))
  (story, counted) = (span.story, span.counted_at(position))
  game = "{game_title(trace, span)}, {day(story.game.date)}"
  if counted == 0 { return "The start of {game}" }
  if counted == story.size() and story.verdict() is not none { return "The end of {game}" }
  deal = story.race.counts[counted - 1].deal + 1
  "After {count_name(story, counted - 1, by_player: by_player)} in deal {deal} of {game}"
}

// What the top and the bottom of the trace stand for.
pub fn ends(viewpoint: Viewpoint) -> (Text, Text) {
  match viewpoint {
    :home_sides => ("Home win", "Away win")
    :team(name) => ("{name} win", "{name} lose")
  }
}

// A title for what's in view, and a line to go under it.
pub fn caption(trace: Trace, sight: Sight) -> (Text, Text) {
  if sight.level.is_wide { return wide_caption(trace, sight) }
  span = sight.middle_game(trace)
  game = span.story.game
  if sight.level == :whole_match {
    about = "{owned_by(game.name(span.top))} chance of winning the match"
    return (match_score(trace.match_of(span).story), "{day(game.date)} · {game.season} · {about}")
  }

  if sight.level == :game {
    return (game_title(trace, span), "{day(game.date)} · {game.season} · first to {game.target}")
  }

  deal = sight.middle_deal(trace)
  dealer = game.name(dealer_of(deal, game.first_dealer))
  (
    "{game_title(trace, span)}, deal {deal + 1}",
    "{day(game.date)} · {owned_by(dealer)} deal and crib",
  )
}

fn wide_caption(trace: Trace, sight: Sight) -> (Text, Text) {
  (from, to) = sight.edges()
  in_view = trace.indexes_between(from, to)
  if in_view.is_empty() { return ("Between games", "No games in view") }
  seasons = in_view.map(index => trace.spans[index].story.game.season)
  dates = in_view.map(index => trace.spans[index].story.game.date).sorted()
  last = in_view.size - 1
  period = stretch(day(dates[0]), day(dates[last]))
  (stretch(seasons[0], seasons[last]), "{in_view.size.with_noun("game", "games")} · {period}")
}

fn stretch(first: Str, last: Str) -> Text {
  if first == last { first } else { "{first} to {last}" }
}

expect [-5, 0, 12345].map(swing => signed(swing)) == ["−0.5", "0.0", "+1,234.5"]
