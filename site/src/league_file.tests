import ./examples { close_game, day, deal, game_of, small_league }
import ./game { Deal, Target }
import ./sample { sample_league }

fn file_with(rows: [Str]) -> Text { "{columns.join(",")}\n{rows.join("\n")}\n" }

fn complaint(text: Str) -> Text {
  _ = read(text) catch bad { return bad.message }
  ""
}

const heading = "L,Winter,2026-11-03,Fleece,Crown,31,home"

test "a league is written with a row for each deal" {
  expect write(League { name: "L", games: [close_game()] }).lines()[1..]
    == ["{heading},1,2,3,12,8,4,", "{heading},2,4,5,16,24,20,"]
}

test "what's written reads back" {
  odd = Game {
    ..game_of([Deal { ..deal([40, 50]), dealer_pegged_first: true }]),
    home: "=The \"Crown\", Otley",
    away: "'t Owd Tup",
  }

  for league in [sample_league, small_league(), League { name: "+1", games: [odd, odd] }] {
    expect read(write(league)).league == league
  }
}

// Pieces of a name that mean something to CSV, or to a spreadsheet.
table Piece  | text: Str {
  word       | "Tup"
  space      | " "
  no_break   | "\u{a0}"
  mark       | "\u{feff}"
  tab        | "\t"
  line       | "\n"
  comma      | ","
  semicolon  | ";"
  quote      | "\""
  apostrophe | "'"
  equals     | "="
  minus      | "-"
  at         | "@"
  digit      | "0"
}

type Name = List<Piece> where 1 <= it.size <= 4

fn text_of(name: Name) -> Text { name.map(piece => piece.text).join("") }

data Entry {
  home: Name,
  away: Name,
  season: Name,
  date: time.Date,
  target: Target,
  first_dealer: Side,
  dealer_pegged_first: Bool,
}

test "any league that can be typed in reads back from its file" (
  title: Name,
  entries: List<Entry>,
) {
  var league = League { name: text_of(title).trim(), games: [close_game()] }
  if league.name.is_blank() { return }
  for entry in entries {
    var sheet = Sheet {
      season: text_of(entry.season),
      date: entry.date,
      home: text_of(entry.home),
      away: text_of(entry.away),
      target: "{entry.target}",
      first_dealer: entry.first_dealer,
      rows: Sheet.of(close_game()).rows,
    }

    sheet.rows[1].dealer_pegged_first = entry.dealer_pegged_first
    sheet = sheet.answered_as_written()
    if sheet.problem() is none { league.games.push(sheet.finish(league.games)) }
  }

  expect read(write(league)) == Contents { league, unanswered: [] }
}

test "the columns may be in any order, and names take the file's first spelling" {
  rows = [
    columns.join(","),
    "{heading},1,2,3,12,8,4,non-dealer",
    "{heading.lower_ascii()},1,5,6,,,,dealer",
  ]
  reversed = rows.map(row => row.split(',').list().reversed().join(",")).join("\r\n")
  expect read(reversed).league.games == [
    game_of([deal([2, 3, 12, 8, 4])]),
    game_of([Deal { ..deal([5, 6]), dealer_pegged_first: true }]),
  ]
}

test "a bad score in any row refuses the whole file, and names that line" {
  var lines = write(small_league()).lines().map(line => "{line}")
  bad = each(1..=6)
  var cells = lines[bad].split(',').list().map(cell => "{cell}")
  cells[each(8..=12)] = "61"
  lines[bad] = cells.join(",")
  expect complaint(lines.join("\n")).starts_with("Line {bad + 1}: Deal {2 - bad % 2}, ")
}

test "a game's rows have to agree in every detail" {
  var details = heading.split(',').list().map(cell => "{cell}")
  column = each(0..7)
  details[column] = ["M", "Cup", "2026-11-04", "Swan", "Swan", "61", "away"][column]
  expect complaint(file_with(["{heading},1,2,3,12,8,4,", "{details.join(",")},2,2,3,2,8,4,"]))
    .starts_with("Line 3: A game’s rows")
}

test "a file that a spreadsheet has saved is read" {
  league =
    read(file_with([",Winter,3/11/2026,Fleece,Crown,31,home,1,2,3,,,,", ",,,,,,,,,,,,,"])).league
  expect league == League { name: "Our league", games: [game_of([deal([2, 3])])] }
  expect league.games[0].date == day("2026-11-03")
}

test "a bad file is refused, with its line" {
  good = "{heading},1,2,3,12,8,4,"
  expect complaint(file_with([good, "{heading},2,2,3,19,8,4,"]))
    .starts_with("Line 3: Deal 2, non-dealer’s hand")
  expect complaint(file_with([good, "{heading},3,2,3,2,8,4,"])).starts_with("Line 3: A game’s rows")
  expect complaint(file_with([good, "{heading.replace("Crown", "Swan")},2,2,3,2,8,4,"]))
    .starts_with("Line 3: A game’s rows")
  expect complaint(file_with([good.replace("11-03", "02-30")]))
    .starts_with("Line 2: Write the date")
  expect complaint(file_with([good.replace("home", "Fleece")]))
    .starts_with("Line 2: The first dealer")
  expect complaint(file_with(["{good}me"])).starts_with("Line 2: “pegged_first”")
  expect complaint(file_with(["a,\"b"])).starts_with("Line 2 isn’t CSV")
  expect complaint(file_with([])) == "There are no deals in that file."
  expect complaint(each("", "name,age\nAnn,3")).starts_with("That file has no “league” column.")
}

test "no damage to a file makes the reader panic" (place: u16, junk: Text) {
  text = write(small_league())
  _ = complaint("{text.first_bytes(Int(place) % text.size)}{junk}")
}

// Fleece are on 29 and Crown on 26 when Crown deal the second.
fn close_finish(second_deal: Str) -> Text {
  file_with(["{heading},1,2,3,24,20,6,", "{heading},2,{second_deal}"])
}

test "a download says who pegged out first, just where both could have" {
  for (second_deal, downloaded) in [
    ("2,5,,,,", "2,5,,,,non-dealer"),
    ("2,5,,,,dealer", "2,5,,,,dealer"),
    ("2,4,,,,non-dealer", "2,4,,,,"),
    ("2,4,,,,dealer", "2,4,,,,dealer"),
  ] {
    expect write(read(close_finish(second_deal)).league).lines()[1..]
      == close_finish(downloaded).lines()[1..]
  }
}

test "a blank gives a contested game to the non-dealer, and only such a game is reported" {
  game = game_of([deal([2, 3, 24, 20, 6]), deal([2, 5])])
  expect read(close_finish("2,5,,,,"))
    == Contents { league: League { name: "L", games: [game] }, unanswered: [game] }
  expect read(close_finish(each("2,5,,,,non-dealer", "2,5,,,,dealer", "2,4,,,,"))).unanswered == []
}

fn fixture_row(season: Str, home: Str, away: Str, deal: Int = 1) -> Text {
  "L,{season},2026-11-03,{home},{away},31,home,{deal},2,3,2,8,4,"
}

test "a pub that's typed on a laptop and on a phone is one team" {
  league = read(file_with([
    fixture_row("2026-27", "King's Arms", "Crown"),
    fixture_row("2026–27", "Crown", "King’s Arms"),
  ])).league
  expect league.seasons() == ["2026-27"] and league.teams() == ["Crown", "King's Arms"]
  sheet = Sheet.of(league.games[0])
  expect Sheet { ..sheet, home: "King’s Arms", away: "King's Arms" }.problem()?.message
    == "A side can’t play itself."
  expect Sheet { ..sheet, home: "Kings Arms" }.finish(league.games).home == "Kings Arms"
}

test "a game's rows may differ in the style of a mark" {
  rows = [fixture_row("A-B", "King's", "Crown"), fixture_row("A—B", "King‘s", "Crown", deal: 2)]
  expect read(file_with(rows)).league.games.map(game => "{game.season} {game.home}")
    == ["A-B King's"]
}

test "an old file with a game between two spellings still opens, and its other games are joined" {
  league = read(file_with([
    fixture_row("Winter", "King's Arms", "King’s Arms"),
    fixture_row("Winter", "King’s Arms", "Crown"),
  ])).league
  expect league.games.map(game => "{game.home} v {game.away}")
    == ["King's Arms v King’s Arms", "King's Arms v Crown"]
  expect read(write(league)).league == league
  expect complaint(file_with([fixture_row("Winter", "King's Arms", "KING'S  ARMS")]))
    == "Line 2: A side can’t play itself."
}
