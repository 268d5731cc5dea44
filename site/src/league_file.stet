// A league as a CSV file, with a row for each deal. The rows of a game begin again from deal 1.
import csv
import time
import unicode
import ./fixture { read_match_games }
import ./game { Game, Part, Side }
import ./league { League }
import ./names { Spellings, differ_just_in_marks, name_key, tidy, with_plain_marks }
import ./race { contested_deal }
import ./sheet { Row, Sheet }

// A detail of the game is the same in each of its rows. Older files don't have the optional
// columns, and any of their cells may be blank.
type Role = detail | of_deal | optional

// A column's name is its heading, and a download has them in this order.
table Column      | role: Role {
  league          | :detail
  season          | :detail
  date            | :detail
  home            | :detail
  away            | :detail
  target          | :detail
  first_dealer    | :detail
  deal            | :of_deal
  non_dealer_play | :of_deal
  dealer_play     | :of_deal
  non_dealer_hand | :of_deal
  dealer_hand     | :of_deal
  crib            | :of_deal
  pegged_first    | :of_deal
  home_player     | :optional
  away_player     | :optional
  match_games     | :optional
}

table column_of(part: Part) -> Column {
  :pone_play   => :non_dealer_play
  :dealer_play => :dealer_play
  :pone_hand   => :non_dealer_hand
  :dealer_hand => :dealer_hand
  :crib        => :crib
}

pub data BadFile { message: Text }

// `unanswered` has the games that went to the non-dealer because `pegged_first` was blank, and
// `ignored` has the headings of the columns that weren't read.
pub data Contents { league: League, unanswered: List<Game>, ignored: List<Text> }

pub fn write(league: League) -> Text {
  var writer = csv.Writer.for_people(',')
  writer.write_row(Column.all.map(column => "{column.name}"))
  for game in league.games {
    (sheet, date) = (Sheet.of(game), "{game.date}")
    match_games = league.games_in_a_match(game.season).map(games => "{games}") else ""
    for deal, row in sheet.rows {
      cells: List<Text> = Column.all.map(column => match column {
        :league => league.name
        :season => game.season
        :date => date
        :home => game.home
        :away => game.away
        :target => sheet.target
        :first_dealer => game.first_dealer.name
        :deal => "{deal + 1}"
        :non_dealer_play => row.cell(:pone_play)
        :dealer_play => row.cell(:dealer_play)
        :non_dealer_hand => row.cell(:pone_hand)
        :dealer_hand => row.cell(:dealer_hand)
        :crib => row.cell(:crib)
        :pegged_first => pegged_first(row)
        :home_player => sheet.home_player
        :away_player => sheet.away_player
        :match_games => match_games
      })

      writer.write_row(cells)
    }
  }

  // Excel needs this mark to read the file as UTF-8.
  "\u{feff}{writer.take_text()}"
}

fn pegged_first(row: Row) -> Str {
  if row.dealer_pegged_first { return "dealer" }
  if row.first_out is none { "" } else { "non-dealer" }
}

// `cells` has a text for each Column, whatever their order in the file.
data Line { number: Int, cells: List<Text> }

fn Line.cell(self, column: Column) -> Str { @cells[Int(column)] }

fn Line.has_details_of(self, other: Line) -> Bool {
  Column.all.all(column => {
    (one, another) = (@cell(column), other.cell(column))
    column.role != :detail or one == another or with_plain_marks(one) == with_plain_marks(another)
  })
}

fn Line.fault(self, message: Str) -> BadFile { BadFile { message: "Line {@number}: {message}" } }

// The whole file is refused if any game in it couldn't have been entered on the page.
pub fn read(text: Str) -> Contents {
  Body { lines, ignored } = read_body(text) catch csv.ParseError(error) {
    fail not_csv(error.line, error.kind)
  }

  first = lines.first() else fail BadFile { message: "There are no deals in that file." }
  name = if first.cell(:league).is_empty() { "Our league" } else { first.cell(:league) }
  var league = League { name }, unanswered = List<Game>(), start = 0
  for end in 1..=lines.size {
    if end < lines.size and lines[end].cell(:deal) != "1" { continue }
    game = read_game(lines[start..end], league.games)
    take_match_games(edit league, game.season, lines[start..end])
    if contested_deal(game) is some(deal) and lines[start + deal].cell(:pegged_first) == "" {
      unanswered.push(game)
    }

    league.games.push(game)
    start = end
  }

  Contents { league, unanswered, ignored }
}

fn not_csv(line: Int, kind: csv.ErrorKind) -> BadFile {
  BadFile { message: "Line {line} isn’t CSV: {kind.message()}." }
}

fn take_match_games(edit league: League, season: Str, lines: [Line]) {
  var known = league.games_in_a_match(season)
  for line in lines {
    games = read_match_games(line.cell(:match_games)) catch _ {
      fail line.fault("“match_games” has to be a whole number from 1 to 15, or blank.")
    }

    number = games else continue
    if known is some(earlier) and earlier != number {
      fail line.fault("“match_games” is {number}, but an earlier row of {season} has {earlier}.")
    }

    if known is none { league.set_games_in_a_match(season, number) }
    known = number
  }
}

// Two headings are one column if this is the same for both.
fn heading_key(heading: Str) -> Text { unicode.name_key(tidy(heading)).replace(" ", "_") }

// `places` says where each heading is in the file's rows, by its key.
data Layout { places: Map<Text, Size> = Map(), ignored: List<Text> = [] }

spec fn Layout.reads_or_names(self, heading: Str, place: Size) -> Bool {
  key = heading_key(heading)
  @places.get(key) == some(place) and (Column.from_name(key) is not none or @ignored.has(heading))
}

fn read_headings(headings: [Text]) -> Layout {
  // No column that has a heading is dropped in silence, or hidden by another.
  claim if succeeds {
    every place, heading in headings { heading.is_blank() or result.reads_or_names(heading, place) }
  }

  var layout = Layout {}
  for place, heading in headings {
    if heading.is_blank() { continue }
    key = heading_key(heading)
    if layout.places.get(key) is some(earlier) {
      fail BadFile {
        message: "That file has one column twice, as “{headings[earlier]}” and “{heading}”.",
      }
    }

    layout.places[key] = place
    if Column.from_name(key) is none { layout.ignored.push(heading) }
  }

  for column in Column.all {
    if column.role != :optional and not layout.places.has(column.name) {
      fail BadFile {
        message: "That file has no “{column.name}” column. Download a league to see the layout.",
      }
    }
  }

  layout
}

// The lines that have anything in them, and the headings whose cells were left out.
data Body { lines: List<Line>, ignored: List<Text> }

// A named reader wouldn't say which heading is there twice, and would take two that are just a
// space for one. So this finds the columns and counts the cells itself.
fn read_body(text: Str) -> Body {
  var reader = csv.reader(text, ','), lines = List<Line>()
  headings: List<Text> = if reader.next() { copy reader.row } else { [] }
  layout = read_headings(headings)
  places = Column.all.map(column => layout.places.get(column.name))
  while reader.next() {
    if reader.row.size != headings.size { fail not_csv(reader.line, :wrong_cell_count) }
    cells =
      places.map(place => place.map(it => csv.unescape_formula(reader.row[it].trim())) else "")
    if cells.any(cell => cell != "") { lines.push(Line { number: reader.line, cells }) }
  }

  Body { lines, ignored: layout.ignored }
}

fn read_game(lines: [Line], earlier: [Game]) -> Game {
  top = lines[0]
  var sheet = Sheet {
    season: top.cell(:season),
    date: read_date(top.cell(:date))
      else fail top.fault("Write the date as 2026-11-03 or 03/11/2026."),
    home: top.cell(:home),
    away: top.cell(:away),
    home_player: read_player(lines, :home_player),
    away_player: read_player(lines, :away_player),
    target: top.cell(:target),
    first_dealer: Side.from_name(top.cell(:first_dealer))
      else fail top.fault("The first dealer has to be “home” or “away”."),
  }

  for deal, line in lines {
    if line.cell(:deal) != "{deal + 1}" or not line.has_details_of(top) {
      fail line.fault(
        "A game’s rows have to go deal 1, 2, 3 and so on, with the same details in each."
      )
    }

    sheet.rows.push(read_row(line))
  }

  finish(sheet.answered_as_written(), earlier) catch problem {
    line = if problem.field is :cell(deal, _) { lines.get(deal) else top } else { top }
    fail line.fault(problem.message)
  }
}

// An older page took sides such as King's Arms and King’s Arms for two teams, and its file still
// has to open. So a game between them keeps both spellings.
fn finish(sheet: Sheet, earlier: [Game]) -> Game {
  if not differ_just_in_marks(sheet.home, sheet.away) { return sheet.finish(earlier) }
  sheet.finish_between(tidy(sheet.home), tidy(sheet.away), Spellings { games: earlier })
}

// It's enough to name a player in one of a game's rows.
fn read_player(lines: [Line], column: Column) -> Text {
  first = lines.first_where(line => not line.cell(column).is_blank()) else return ""
  name = first.cell(column)
  for line in lines {
    other = line.cell(column)
    if other != name and not other.is_blank() and name_key(other) != name_key(name) {
      fail line.fault("“{column.name}” is {other}, but an earlier row of this game has {name}.")
    }
  }

  name
}

fn read_row(line: Line) -> Row {
  dealer_pegged_first = match line.cell(:pegged_first) {
    "dealer" => true
    "" | "non-dealer" => false
    else => fail line.fault("“pegged_first” has to be “dealer”, “non-dealer” or blank.")
  }

  Row { cells: Part.all.map(part => "{line.cell(column_of(part))}"), dealer_pegged_first }
}

// A British spreadsheet rewrites dates with the day first.
fn read_date(text: Str) -> time.Date? {
  [day, month, year] = text.split('/').list() else return time.Date.parse(text)
  time.Date.parse("{year}-{month.pad_start(2, fill: '0')}-{day.pad_start(2, fill: '0')}")
}
