// How the page words its figures.
import time
import ./game { Game, Kind, Part, dealer_of }
import ./frame { nearest_step }
import ./sight { Sight, deal_at }
import ./trace { Trace }

const months: List<Text> = [
  "Jan", "Feb", "Mar", "Apr", "May", "Jun", "Jul", "Aug", "Sep", "Oct", "Nov", "Dec",
]

pub fn day(date: time.Date) -> Text { "{date.day} {months[date.month - 1]} {date.year}" }

// Writes the size of a number of tenths.
pub fn tenths(number: Int) -> Text { "{(number.abs() / 10).with_commas()}.{number.abs() % 10}" }

pub fn percent(chance: Int) -> Text { "{tenths(chance)}%" }

pub fn signed(swing: Int) -> Text {
  sign = if swing > 0 { "+" } else if swing < 0 { "−" } else { "" }
  "{sign}{tenths(swing)}"
}

pub table kind_title(kind: Kind) -> Str {
  :play => "Play"
  :hand => "Hands"
  :crib => "Crib"
}

pub table part_title(part: Part) -> Str {
  :pone_play   => "Non-dealer’s play"
  :dealer_play => "Dealer’s play"
  :pone_hand   => "Non-dealer’s hand"
  :dealer_hand => "Dealer’s hand"
  :crib        => "Crib"
}

pub fn owned_by(name: Str) -> Text {
  if name.ends_with("s") { "{name}’" } else { "{name}’s" }
}

pub fn fixture(game: Game) -> Text { "{game.home} v {game.away}" }

// A title for what's in view, and a line to go under it.
pub fn caption(trace: Trace, sight: Sight) -> (Text, Text) {
  if sight.level is :league | :season { return wide_caption(trace, sight) }
  span = trace.spans[trace.index_at(sight.frame.middle())]
  game = span.story.game
  if sight.level == :game {
    return (fixture(game), "{day(game.date)} · {game.season} · first to {game.target}")
  }

  deal = deal_at(span, nearest_step(sight.frame.middle() - 0.5))
  dealer = game.name(dealer_of(deal, game.first_dealer))
  ("{fixture(game)}, deal {deal + 1}", "{day(game.date)} · {owned_by(dealer)} deal and crib")
}

fn wide_caption(trace: Trace, sight: Sight) -> (Text, Text) {
  (from, to) = sight.edges()
  (first, last) = (trace.index_at(F64(from + 3)), trace.index_at(F64(to - 3)))
  (opening, closing) = (trace.spans[first].story.game, trace.spans[last].story.game)
  seasons = if opening.season == closing.season {
    opening.season
  } else {
    "{opening.season} to {closing.season}"
  }

  dates = if opening.date == closing.date {
    day(opening.date)
  } else {
    "{day(opening.date)} to {day(closing.date)}"
  }

  (seasons, "{(last - first + 1).with_noun("game", "games")} · {dates}")
}

expect [-5, 0, 12345].map(swing => signed(swing)) == ["−0.5", "0.0", "+1,234.5"]
