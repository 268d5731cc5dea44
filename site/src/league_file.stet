// A league as a CSV file, with a row for each deal. The rows of a game begin again from deal 1.
import csv
import time
import unicode
import ./fixture { read_match_games }
import ./game { Game, Side }
import ./league { League }
import ./names { Spellings, differ_just_in_marks, name_key, tidy, with_plain_marks }
import ./race { contested_deal }
import ./sheet { Row, Sheet }

const columns: List<Text> = [
  "league", "season", "date", "home", "away", "target", "first_dealer", "deal",
  "non_dealer_play", "dealer_play", "non_dealer_hand", "dealer_hand", "crib", "pegged_first",
]

// Older files don't have these, and any of their cells may be blank.
const optional_columns: List<Text> = ["home_player", "away_player", "match_games"]
const all_columns: List<Text> = columns + optional_columns

// The columns before `deal` describe the game, and the five after it have the points.
const deal_column = 7

pub data BadFile { message: Text }

// `unanswered` has the games that went to the non-dealer because `pegged_first` was blank, and
// `ignored` has the headings of the columns that weren't read.
pub data Contents { league: League, unanswered: List<Game>, ignored: List<Text> }

pub fn write(league: League) -> Text {
  var writer = csv.Writer.for_people(',')
  writer.write_row(all_columns)
  for game in league.games {
    heading: List<Text> = [
      league.name,
      game.season,
      "{game.date}",
      game.home,
      game.away,
      "{game.target}",
      game.first_dealer.name,
    ]

    sheet = Sheet.of(game)
    match_games = league.games_in_a_match(game.season).map(games => "{games}") else ""
    ending: List<Text> = [sheet.home_player, sheet.away_player, match_games]
    for deal, row in sheet.rows {
      pegged_first = if row.dealer_pegged_first {
        "dealer"
      } else if row.first_out is not none {
        "non-dealer"
      } else {
        ""
      }

      writer.write_row(copy heading + ["{deal + 1}"] + row.cells + [pegged_first] + copy ending)
    }
  }

  // Excel needs this mark to read the file as UTF-8.
  "\u{feff}{writer.take_text()}"
}

// A row's cells are in the order of `all_columns`, whatever their order in the file.
data Line { number: Int, cells: List<Text> }

fn Line.cell(self, column: Str) -> Str {
  @cells[all_columns.find(column) else panic("there's no such column")]
}

fn Line.details(self) -> List<Text> { @cells[..deal_column].map(cell => with_plain_marks(cell)) }

fn Line.fault(self, message: Str) -> BadFile { BadFile { message: "Line {@number}: {message}" } }

// The whole file is refused if any game in it couldn't have been entered on the page.
pub fn read(text: Str) -> Contents {
  (lines, ignored) = read_lines(text) catch csv.ParseError(error) {
    fail BadFile { message: "Line {error.line} isn’t CSV: {error.kind.message()}." }
  }

  first = lines.first() else fail BadFile { message: "There are no deals in that file." }
  name = if first.cell("league").is_empty() { "Our league" } else { first.cell("league") }
  var league = League { name }, unanswered = List<Game>(), start = 0
  for end in 1..=lines.size {
    if end < lines.size and lines[end].cell("deal") != "1" { continue }
    game = read_game(lines[start..end], league.games)
    take_match_games(edit league, game.season, lines[start..end])
    if contested_deal(game) is some(deal) and lines[start + deal].cell("pegged_first") == "" {
      unanswered.push(game)
    }

    league.games.push(game)
    start = end
  }

  Contents { league, unanswered, ignored }
}

fn take_match_games(edit league: League, season: Str, lines: [Line]) {
  var known = league.games_in_a_match(season)
  for line in lines {
    games = read_match_games(line.cell("match_games")) catch _ {
      fail line.fault("“match_games” has to be a whole number from 1 to 15, or blank.")
    }

    number = games else continue
    if known is some(earlier) and earlier != number {
      fail line.fault("“match_games” is {number}, but an earlier row of {season} has {earlier}.")
    }

    if known is none { league.set_games_in_a_match(season, number) }
    known = number
  }
}

// Two headings are one column if this is the same for both.
fn column_named(heading: Str) -> Text { unicode.name_key(tidy(heading)).replace(" ", "_") }

// `places` says where each column is in the file's rows.
data Layout { places: Map<Text, Size> = Map(), ignored: List<Text> = [] }

spec fn Layout.reads_or_names(self, heading: Str, place: Size) -> Bool {
  column = column_named(heading)
  @places.get(column) == some(place) and (all_columns.has(column) or @ignored.has(heading))
}

fn read_headings(headings: [Text]) -> Layout {
  // No column that has a heading is dropped in silence, or hidden by another.
  claim if succeeds {
    every place, heading in headings { heading.is_blank() or result.reads_or_names(heading, place) }
  }

  var layout = Layout {}
  for place, heading in headings {
    if heading.is_blank() { continue }
    column = column_named(heading)
    if layout.places.get(column) is some(earlier) {
      fail BadFile {
        message: "That file has one column twice, as “{headings[earlier]}” and “{heading}”.",
      }
    }

    layout.places[column] = place
    if not all_columns.has(column) { layout.ignored.push(heading) }
  }

  if columns.first_where(column => not layout.places.has(column)) is some(missing) {
    fail BadFile {
      message: "That file has no “{missing}” column. Download a league to see the layout.",
    }
  }

  layout
}

// Also returns the headings that were ignored. A named reader wouldn't say which heading is there
// twice, and would take two that are just a space for one.
fn read_lines(text: Str) -> (List<Line>, List<Text>) {
  var reader = csv.reader(text, ','), lines = List<Line>()
  headings: List<Text> = if reader.next() { copy reader.row } else { [] }
  layout = read_headings(headings)
  places = all_columns.map(column => layout.places.get(column))
  while reader.next() {
    if reader.row.size != headings.size {
      fail csv.ParseError { line: reader.line, kind: :wrong_cell_count }
    }

    cells =
      places.map(place => place.map(it => csv.unescape_formula(reader.row[it].trim())) else "")
    if cells.any(cell => cell != "") { lines.push(Line { number: reader.line, cells }) }
  }

  (lines, layout.ignored)
}

fn read_game(lines: [Line], earlier: [Game]) -> Game {
  top = lines[0]
  var sheet = Sheet {
    season: top.cell("season"),
    date: read_date(top.cell("date"))
      else fail top.fault("Write the date as 2026-11-03 or 03/11/2026."),
    home: top.cell("home"),
    away: top.cell("away"),
    home_player: read_player(lines, "home_player"),
    away_player: read_player(lines, "away_player"),
    target: top.cell("target"),
    first_dealer: Side.from_name(top.cell("first_dealer"))
      else fail top.fault("The first dealer has to be “home” or “away”."),
  }

  for deal, line in lines {
    if line.cell("deal") != "{deal + 1}" or line.details() != top.details() {
      fail line.fault(
        "A game’s rows have to go deal 1, 2, 3 and so on, with the same details in each."
      )
    }

    sheet.rows.push(read_row(line))
  }

  finish(sheet.answered_as_written(), earlier) catch problem {
    line = if problem.field is :cell(deal, _) { lines.get(deal) else top } else { top }
    fail line.fault(problem.message)
  }
}

// An older page took sides such as King's Arms and King’s Arms for two teams, and its file still
// has to open. So a game between them keeps both spellings.
fn finish(sheet: Sheet, earlier: [Game]) -> Game {
  if not differ_just_in_marks(sheet.home, sheet.away) { return sheet.finish(earlier) }
  sheet.finish_between(tidy(sheet.home), tidy(sheet.away), Spellings { games: earlier })
}

// It's enough to name a player in one of a game's rows.
fn read_player(lines: [Line], column: Str) -> Text {
  first = lines.first_where(line => not line.cell(column).is_blank()) else return ""
  name = first.cell(column)
  for line in lines {
    other = line.cell(column)
    if other != name and not other.is_blank() and name_key(other) != name_key(name) {
      fail line.fault("“{column}” is {other}, but an earlier row of this game has {name}.")
    }
  }

  name
}

fn read_row(line: Line) -> Row {
  dealer_pegged_first = match line.cell("pegged_first") {
    "dealer" => true
    "" | "non-dealer" => false
    else => fail line.fault("“pegged_first” has to be “dealer”, “non-dealer” or blank.")
  }

  Row { cells: line.cells[deal_column + 1..columns.size - 1], dealer_pegged_first }
}

// A British spreadsheet rewrites dates with the day first.
fn read_date(text: Str) -> time.Date? {
  [day, month, year] = text.split('/').list() else return time.Date.parse(text)
  time.Date.parse("{year}-{month.pad_start(2, fill: '0')}-{day.pad_start(2, fill: '0')}")
}
