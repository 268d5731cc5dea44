// A game's scoresheet as it's being typed, and the checks that make it a game.
import time
import ./game { Deal, Game, Part, Points, Side, Target, counts_in_a_deal, part_at }
import ./league { League }
import ./names { Spellings, name_key, tidy }
import ./race { Race, contested_deal, could_both_peg_out }
import ./words

const usual_target = 121

// `cells` has a text for each Part.
pub data Row {
  cells: List<Text> = List.filled(counts_in_a_deal, ""),
  dealer_pegged_first: Bool = false,
  // The answer to who pegged out first, which is asked if both sides could have.
  first_out: Side? = none,
} where cells.size == counts_in_a_deal

pub data Sheet {
  season: Text,
  date: time.Date?,
  home: Text = "",
  away: Text = "",
  home_player: Text = "",
  away_player: Text = "",
  target: Text,
  first_dealer: Side = :home,
  rows: List<Row> = [],
}

// The boxes at the top of the sheet, in the order in which they're drawn and Enter goes to them.
pub type TopBox = home | away | home_player | away_player | first_dealer | date | season | target

pub type Field = top(TopBox) | cell(deal: Int, part: Part) | first_out
pub data Problem { field: Field, message: Text }

pub fn TopBox.next(self) -> Field {
  following = TopBox.all.get(Int(self) + 1) else return :cell(0, :pone_play)
  :top(following)
}

// A new sheet carries on with the season and the target of the game that was last added.
pub fn Sheet.blank(league: League, today: time.Date?) -> Sheet {
  last: read Game? = league.games.last()
  season = last.map(game => copy game.season) else today.map(date => "{date.year}") else ""
  Sheet { season, date: today, target: "{last?.target else usual_target}" }
}

// An empty sheet for the next game of a match.
pub fn Sheet.after(game: Game) -> Sheet {
  Sheet {
    season: game.season,
    date: game.date,
    home: game.home,
    away: game.away,
    target: "{game.target}",
  }
}

pub fn Sheet.of(game: Game) -> Sheet {
  sheet = Sheet {
    season: game.season,
    date: game.date,
    home: game.home,
    away: game.away,
    home_player: game.home_player else "",
    away_player: game.away_player else "",
    target: "{game.target}",
    first_dealer: game.first_dealer,
    rows: game.deals.map(deal => Row {
      cells: Part.all.map(part => deal.points(part).map(points => "{points}") else ""),
      dealer_pegged_first: deal.dealer_pegged_first,
    }),
  }

  sheet.answered_as_written()
}

// Takes the order that's written for the answer, as a saved game or a file has to. It answers no
// question that only a later edit raises.
pub fn Sheet.answered_as_written(self) -> Sheet {
  var sheet = copy self
  game = @so_far()
  if contested_deal(game) is some(deal) { sheet.rows[deal].first_out = Race.of(game).winner() }

  sheet
}

// Returns the deal whose question is waiting. An answer lapses if an edit, such as a change of
// dealer, would give the game to the side that it didn't name.
pub fn Sheet.unanswered_deal(self) -> Size? {
  game = @so_far()
  deal = try contested_deal(game)
  if @rows[deal].first_out == Race.of(game).winner() { none } else { deal }
}

pub fn Row.answer(edit self, first_out: Side, dealer: Side) {
  @first_out = first_out
  @dealer_pegged_first = first_out == dealer
}

// A date box gives a year that was typed as 26 as 0026, which nobody means.
pub fn typed_date(text: Str) -> time.Date? {
  date = try time.Date.parse(text)
  if date.year >= 1000 { date } else { none }
}

pub fn Sheet.without_room(self) -> Sheet {
  written = @rows.find_last_where(row => not row.is_blank()).map(last => last + 1) else 0
  Sheet { ..self, rows: @rows[..written] }
}

// Adds a blank row to type in, if the last one has been begun and the game isn't over.
pub fn Sheet.with_room(self) -> Sheet {
  is_over = Race.of(@so_far()).winner() is not none
  has_room = @rows.last()?.is_blank() else false
  if is_over or has_room { self } else { Sheet { ..self, rows: @rows + [Row {}] } }
}

pub fn Row.cell(self, part: Part) -> Str { @cells[Int(part)] }

pub fn Row.is_blank(self) -> Bool { @cells.all(cell => cell.is_blank()) }

// A play can bring up to 60, and five cards anything up to 24 but 19, or else 28 or 29.
spec fn can_be_made(part: Part, points: Int) -> Bool {
  if part is :pone_play | :dealer_play { return 0 <= points <= 60 }
  (0 <= points <= 24 and points != 19) or points == 28 or points == 29
}

// Returns none for a cell that's blank or wrong.
pub fn Row.points(self, part: Part) -> Points? {
  claim if result is some(points) {
    can_be_made(part, points) and @cells[Int(part)].trim().parse_digits(10) == some(Int(points))
  }

  claim if @cells[Int(part)].trim().parse_digits(10) is some(typed) and can_be_made(part, typed) {
    result is not none
  }

  points = try Points.of(try @cells[Int(part)].trim().parse_digits(10))
  if part.kind != :play and points is 19 | 25..=27 | 30..=60 { none } else { points }
}

pub fn Row.mistake(self, part: Part) -> Str? {
  claim (result is none) == (@cells[Int(part)].is_blank() or @points(part) is not none)

  if @cells[Int(part)].is_blank() or @points(part) is not none { return none }
  cell = @cells[Int(part)].trim()
  if cell.bytes.parse_size_clamped() is none { return "Write the points as a whole number." }
  if part.kind == :play { return "Nobody pegs more than 60 in one play." }
  if cell == "19" {
    return "No five cards score 19. For a hand with nothing in it, write 0."
  }

  "A hand or a crib can score up to 24, or else 28 or 29."
}

fn Row.deal(self) -> Deal {
  Deal {
    pone_play: @points(:pone_play),
    dealer_play: @points(:dealer_play),
    pone_hand: @points(:pone_hand),
    dealer_hand: @points(:dealer_hand),
    crib: @points(:crib),
    dealer_pegged_first: @dealer_pegged_first,
  }
}

fn Sheet.goal(self) -> Target? { Target.of(try @target.trim().parse_digits(10)) }

// The game so far, with stand-ins for whatever is still missing from the top of the sheet.
pub fn Sheet.so_far(self) -> Game {
  Game {
    season: @season,
    date: @date else time.date(Moment.checked_from_ms(0) else panic("that's in range")),
    home: if @home.is_blank() { "Home" } else { tidy(@home) },
    away: if @away.is_blank() { "Away" } else { tidy(@away) },
    target: @goal() else usual_target,
    first_dealer: @first_dealer,
    deals: @without_room().rows.map(row => row.deal()),
  }
}

spec fn is_spelling(saved: Str, typed: Str) -> Bool {
  saved == tidy(typed) or name_key(saved) == name_key(typed)
}

spec fn is_player(saved: Text?, typed: Str) -> Bool {
  name = saved else return typed.is_blank()
  not typed.is_blank() and is_spelling(name, typed)
}

// The game goes to the sides, the season and the players that were named, each in its own place.
spec fn Sheet.has_names_of(self, game: Game) -> Bool {
  is_spelling(game.home, @home)
    and is_spelling(game.away, @away)
    and is_spelling(game.season, @season)
    and is_player(game.home_player, @home_player)
    and is_player(game.away_player, @away_player)
    and game.home != game.away
    and game.home != ""
    and game.away != ""
    and game.season != ""
}

spec fn Sheet.has_details_of(self, game: Game) -> Bool {
  @date == some(game.date)
    and game.first_dealer == @first_dealer
    and @target.trim().parse_digits(10) == some(Int(game.target))
}

// Each count is saved as it was typed, and none that was typed is dropped.
spec fn Sheet.has_points_of(self, game: Game) -> Bool {
  keeps_all = every number, row in @rows {
    every part: Part {
      row.cells[Int(part)].is_blank()
        or (number < game.deals.size
          and row.points(part) is not none
          and game.deals[number].points(part) == row.points(part))
    }
  }

  keeps_all and game.deals.size <= @rows.size and every number, deal in game.deals {
    deal.dealer_pegged_first == @rows[number].dealer_pegged_first
      and every part: Part { deal.points(part) == @rows[number].points(part) }
  }
}

// Every count that's written is taken, unless someone has won.
spec fn hides_no_points(game: Game) -> Bool {
  race = Race(game.counts(), game.target)
  race.winner() is not none
    or every place: Size { place < race.counts.size or game.count_at(place) is none }
}

// If both sides could have pegged out, the winner is the side that someone named.
spec fn Sheet.names_winner_of(self, game: Game) -> Bool {
  every number, row in @rows {
    if could_both_peg_out(game, number) {
      row.first_out is some(named) and Race(game.counts(), game.target).winner() == some(named)
    }
  }
}

// Returns the sheet's game, with its names spelled as they are in `games`, or fails with a Problem.
// For a correction, `original` is the one of those that it will replace.
pub fn Sheet.finish(self, games: [Game], original: Game? = none) -> Game {
  claim if succeeds { @has_names_of(result) and @has_details_of(result) }
  claim if succeeds { @has_points_of(result) and hides_no_points(result) }
  claim if succeeds { @names_winner_of(result) }

  spellings = Spellings { games, original }
  (home, away) = spellings.sides(@home, @away)
  @finish_between(home, away, spellings)
}

// Does the same for a caller that has settled how the two sides are spelled.
pub fn Sheet.finish_between(self, home: Str, away: Str, spellings: Spellings) -> Game {
  proved require is_spelling(home, @home) and is_spelling(away, @away)
  claim if succeeds { @has_names_of(result) and @has_details_of(result) }
  claim if succeeds { @has_points_of(result) and hides_no_points(result) }
  claim if succeeds { @names_winner_of(result) }

  game = Game {
    ..@so_far(),
    season: spellings.season(@season),
    home,
    away,
    home_player: spellings.player(@home_player, home),
    away_player: spellings.player(@away_player, away),
  }

  @check_top(game)
  @check_cells()
  check_blanks(game)
  @check_answer()
  game
}

pub fn Sheet.problem(self) -> Problem? {
  _ = @finish([]) catch found { return found }
  none
}

// The names are checked as `game` spells them.
fn Sheet.check_top(self, game: Game) {
  if game.home.is_empty() { fail top_problem(:home, "Name the home side.") }
  if game.away.is_empty() { fail top_problem(:away, "Name the away side.") }
  if game.home == game.away { fail top_problem(:away, "A side can’t play itself.") }
  if @date is none { fail top_problem(:date, "Give the date of the game.") }
  if game.season.is_empty() { fail top_problem(:season, "Name the season.") }
  if @goal() is none {
    fail top_problem(:target, "The target has to be from 1 to 361. It’s usually 121.")
  }
}

fn Sheet.check_cells(self) {
  claim if succeeds {
    every row in @rows {
      every part: Part { row.mistake(part) is none }
    }
  }

  for deal, row in @rows {
    for part in Part.all {
      if row.mistake(part) is some(mistake) { fail cell_problem(deal, part, mistake) }
    }
  }
}

// Counting stops at a blank, so in an unfinished game one would hide all the points after it.
fn check_blanks(game: Game) {
  claim succeeds == (hides_no_points(game) and game.count_at(0) is not none)

  race = Race.of(game)
  counted = race.counts.size
  written = List.filled_by(game.deals.size * counts_in_a_deal, place => game.count_at(place))
  has_more = written[counted..].any(count => count is not none)
  if race.winner() is none and (has_more or counted == 0) {
    deal = counted / counts_in_a_deal
    part = part_at(counted % counts_in_a_deal, game.deals.get(deal)?.dealer_pegged_first else false)
    fail cell_problem(deal, part, "This is blank. If nothing was scored, write 0.")
  }
}

fn Sheet.check_answer(self) {
  if @unanswered_deal() is some(deal) {
    fail Problem { field: :first_out, message: "Deal {deal + 1}: Say who pegged out first." }
  }
}

fn top_problem(box: TopBox, message: Str) -> Problem { Problem { field: :top(box), message } }

fn cell_problem(deal: Int, part: Part, advice: Str) -> Problem {
  Problem {
    field: :cell(deal, part),
    message: "Deal {deal + 1}, {words.part_title(part).lower_ascii()}: {advice}",
  }
}

// Whether the game ends in this deal's play with both sides pegging, so that the order matters.
pub fn order_matters(race: Race, game: Game, deal: Size) -> Bool {
  first = deal * counts_in_a_deal
  plays = [game.count_at(first), game.count_at(first + 1)].filter_map(count => count)
  ends_in_play = race.winner() is not none and first < race.counts.size <= first + 2
  ends_in_play and plays.count(play => play.points > 0) == 2
}
