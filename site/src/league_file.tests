import ./examples { close_game, day, deal, game_of, match_night, small_league }
import ./fixture { MatchGames }
import ./game { Deal, Target }
import ./sample { sample_league }

const columns: List<Text> = [
  "league", "season", "date", "home", "away", "target", "first_dealer", "deal",
  "non_dealer_play", "dealer_play", "non_dealer_hand", "dealer_hand", "crib", "pegged_first",
]

const all_columns: List<Text> = columns + ["home_player", "away_player", "match_games"]

fn file_with(rows: [Str]) -> Text { "{columns.join(",")}\n{rows.join("\n")}\n" }

fn complaint(text: Str) -> Text {
  _ = read(text) catch bad { return bad.message }
  ""
}

const details = "L,Winter,2026-11-03,Fleece,Crown,31,home"

test "a league is written with a row for each deal" {
  expect write(League { name: "L", games: [close_game()] }).lines()[1..]
    == ["{details},1,2,3,12,8,4,,,,", "{details},2,4,5,16,24,20,,,,"]
}

test "what's written reads back" {
  odd = Game {
    ..game_of([Deal { ..deal([40, 50]), dealer_pegged_first: true }]),
    home: "=The \"Crown\", Otley",
    away: "'t Owd Tup",
  }

  for league in [sample_league, small_league(), League { name: "+1", games: [odd, odd] }] {
    expect read(write(league)).league == league
  }
}

// Pieces of a name that mean something to CSV, or to a spreadsheet.
table Piece  | text: Str {
  word       | "Tup"
  space      | " "
  no_break   | "\u{a0}"
  mark       | "\u{feff}"
  tab        | "\t"
  line       | "\n"
  comma      | ","
  semicolon  | ";"
  quote      | "\""
  apostrophe | "'"
  equals     | "="
  minus      | "-"
  at         | "@"
  digit      | "0"
}

type Name = List<Piece> where 1 <= it.size <= 4

fn text_of(name: Name) -> Text { name.map(piece => piece.text).join("") }

data Card {
  home: Name,
  away: Name,
  home_player: Name?,
  away_player: Name?,
  match_games: MatchGames?,
  season: Name,
  date: time.Date,
  target: Target,
  first_dealer: Side,
  dealer_pegged_first: Bool,
}

test "any league that can be typed in reads back from its file" (title: Name, cards: List<Card>) {
  var league = League { name: text_of(title).trim(), games: [close_game()] }
  if league.name.is_blank() { return }
  for card in cards {
    var sheet = Sheet {
      season: text_of(card.season),
      date: card.date,
      home: text_of(card.home),
      away: text_of(card.away),
      home_player: card.home_player.map(name => text_of(name)) else "",
      away_player: card.away_player.map(name => text_of(name)) else "",
      target: "{card.target}",
      first_dealer: card.first_dealer,
      rows: Sheet.of(close_game()).rows,
    }

    sheet.rows[1].dealer_pegged_first = card.dealer_pegged_first
    sheet = sheet.answered_as_written()
    if sheet.problem() is not none { continue }
    game = sheet.finish(league.games)
    league.set_games_in_a_match(game.season, card.match_games)
    league.games.push(game)
  }

  expect read(write(league)) == Contents { league, unanswered: [], ignored: [] }
}

test "the columns may be in any order, and names take the file's first spelling" {
  rows = [
    columns.join(","),
    "{details},1,2,3,12,8,4,non-dealer",
    "{details.lower_ascii()},1,5,6,,,,dealer",
  ]
  reversed = rows.map(row => row.split(',').list().reversed().join(",")).join("\r\n")
  expect read(reversed).league.games == [
    game_of([deal([2, 3, 12, 8, 4])]),
    game_of([Deal { ..deal([5, 6]), dealer_pegged_first: true }]),
  ]
}

test "a bad score in any row refuses the whole file, and names that line" {
  var lines = write(small_league()).lines().map(line => "{line}")
  bad = each(1..=6)
  var cells = lines[bad].split(',').list().map(cell => "{cell}")
  cells[each(8..=12)] = "61"
  lines[bad] = cells.join(",")
  expect complaint(lines.join("\n")).starts_with("Line {bad + 1}: Deal {2 - bad % 2}, ")
}

test "a game's rows have to agree in every detail" {
  var changed = details.split(',').list().map(cell => "{cell}")
  column = each(0..7)
  changed[column] = ["M", "Cup", "2026-11-04", "Swan", "Swan", "61", "away"][column]
  expect complaint(file_with(["{details},1,2,3,12,8,4,", "{changed.join(",")},2,2,3,2,8,4,"]))
    .starts_with("Line 3: A game’s rows")
}

test "a file that a spreadsheet has saved is read" {
  league =
    read(file_with([",Winter,3/11/2026,Fleece,Crown,31,home,1,2,3,,,,", ",,,,,,,,,,,,,"])).league
  expect league == League { name: "Our league", games: [game_of([deal([2, 3])])] }
  expect league.games[0].date == day("2026-11-03")
}

test "a bad file is refused, with its line" {
  good = "{details},1,2,3,12,8,4,"
  expect complaint(file_with([good, "{details},2,2,3,19,8,4,"]))
    .starts_with("Line 3: Deal 2, non-dealer’s hand")
  expect complaint(file_with([good, "{details},3,2,3,2,8,4,"])).starts_with("Line 3: A game’s rows")
  expect complaint(file_with([good, "{details.replace("Crown", "Swan")},2,2,3,2,8,4,"]))
    .starts_with("Line 3: A game’s rows")
  expect complaint(file_with([good.replace("11-03", "02-30")]))
    .starts_with("Line 2: Write the date")
  expect complaint(file_with([good.replace("home", "Fleece")]))
    .starts_with("Line 2: The first dealer")
  expect complaint(file_with(["{good}me"])).starts_with("Line 2: “pegged_first”")
  expect complaint(file_with(["a,\"b"])).starts_with("Line 2 isn’t CSV")
  expect complaint(file_with([])) == "There are no deals in that file."
  expect complaint(each("", "name,age\nAnn,3")).starts_with("That file has no “league” column.")
}

test "no damage to a file makes the reader panic" (place: u16, junk: Text) {
  text = write(small_league())
  _ = complaint("{text.first_bytes(Int(place) % text.size)}{junk}")
}

// Fleece are on 29 and Crown on 26 when Crown deal the second.
fn close_finish(second_deal: Str) -> Text {
  file_with(["{details},1,2,3,24,20,6,", "{details},2,{second_deal}"])
}

test "a download says who pegged out first, just where both could have" {
  for (second_deal, downloaded) in [
    ("2,5,,,,", "2,5,,,,non-dealer"),
    ("2,5,,,,dealer", "2,5,,,,dealer"),
    ("2,4,,,,non-dealer", "2,4,,,,"),
    ("2,4,,,,dealer", "2,4,,,,dealer"),
  ] {
    expect write(read(close_finish(second_deal)).league).lines()[1..]
      == close_finish(downloaded).replace("\n", ",,,\n").lines()[1..]
  }
}

test "a blank gives a contested game to the non-dealer, and only such a game is reported" {
  game = game_of([deal([2, 3, 24, 20, 6]), deal([2, 5])])
  expect read(close_finish("2,5,,,,"))
    == Contents { league: League { name: "L", games: [game] }, unanswered: [game], ignored: [] }
  expect read(close_finish(each("2,5,,,,non-dealer", "2,5,,,,dealer", "2,4,,,,"))).unanswered == []
}

fn fixture_row(season: Str, home: Str, away: Str, deal: Int = 1) -> Text {
  "L,{season},2026-11-03,{home},{away},31,home,{deal},2,3,2,8,4,"
}

test "a pub that's typed on a laptop and on a phone is one team" {
  league = read(file_with([
    fixture_row("2026-27", "King's Arms", "Crown"),
    fixture_row("2026–27", "Crown", "King’s Arms"),
  ])).league
  expect league.seasons() == ["2026-27"] and league.teams() == ["Crown", "King's Arms"]
  sheet = Sheet.of(league.games[0])
  expect Sheet { ..sheet, home: "King’s Arms", away: "King's Arms" }.problem()?.message
    == "A side can’t play itself."
  expect Sheet { ..sheet, home: "Kings Arms" }.finish(league.games).home == "Kings Arms"
}

test "a game's rows may differ in the style of a mark" {
  rows = [fixture_row("A-B", "King's", "Crown"), fixture_row("A—B", "King‘s", "Crown", deal: 2)]
  expect read(file_with(rows)).league.games.map(game => "{game.season} {game.home}")
    == ["A-B King's"]
}

test "an old file with a game between two spellings still opens, and its other games are joined" {
  league = read(file_with([
    fixture_row("Winter", "King's Arms", "King’s Arms"),
    fixture_row("Winter", "King’s Arms", "Crown"),
  ])).league
  expect league.games.map(game => "{game.home} v {game.away}")
    == ["King's Arms v King’s Arms", "King's Arms v Crown"]
  expect read(write(league)).league == league
  expect complaint(file_with([fixture_row("Winter", "King's Arms", "KING'S  ARMS")]))
    == "Line 2: A side can’t play itself."
}

test "players and the games in a match are written, and read back" {
  expect write(match_night()).lines().map(line => line.split(',').list()[14..].join(","))
    == ["home_player,away_player,match_games", "Ann,Dave,3", "Dave,Bob,3", "Ann,Bob,3"]
  expect read(write(match_night())).league == match_night()
}

test "each of the three newer columns may be missing" {
  kept = [each(false, true), each(false, true), each(false, true)]
  rows = write(match_night()).lines().map(line => {
    var cells = line.split(',').list()
    for column in reverse 0..3 {
      if not kept[column] { _ = cells.remove(14 + column) }
    }

    cells.join(",")
  })

  var wanted = match_night()
  for edit game in wanted.games {
    if not kept[0] { game.home_player = none }
    if not kept[1] { game.away_player = none }
  }

  if not kept[2] { wanted.set_games_in_a_match("Winter", none) }
  expect read(rows.join("\n")).league == wanted
}

fn with_last_number(number: Str) -> Text {
  "{write(match_night()).trim().strip_suffix("3") else panic("a match is three games")}{number}"
}

test "a bad number of games, or a second one, refuses the file at its line" {
  expect complaint(with_last_number("5"))
    == "Line 4: “match_games” is 5, but an earlier row of Winter has 3."
  expect complaint(with_last_number(each("0", "16", "-3", "3.0", "three")))
    == "Line 4: “match_games” has to be a whole number from 1 to 15, or blank."
  expect read(with_last_number("")).league == match_night()
}

fn newer_file(rows: [(Str, Int, Str)]) -> Text {
  lines = rows.map(((season, deal, rest)) => "{fixture_row(season, "A", "B", deal: deal)},{rest}")
  "{all_columns.join(",")}\n{lines.join("\n")}"
}

test "each season has its own number, in any of its rows and any of its spellings" {
  league = read(newer_file([("Cup", 1, ",,"), ("Cup", 2, ",,2"), ("Winter", 1, ",,5")])).league
  expect ["Cup", "Winter"].map(season => league.games_in_a_match(season) else 0) == [2, 5]
  expect complaint(newer_file([("Cup", 1, ",,2"), ("Winter", 1, ",,5"), ("CUP", 1, ",,5")]))
    .starts_with("Line 4: ")
}

test "a game has one player a side, who may be named in any of its rows" {
  games = read(newer_file([
    ("Cup", 1, "Ann,,"), ("Cup", 2, "ANN,Bob,"), ("Cup", 1, "ann,,"),
  ])).league.games
  expect games.map(game => (game.home_player, game.away_player)) == [("Ann", "Bob"), ("Ann", none)]
  expect complaint(newer_file([("Cup", 1, "Ann,Bob,"), ("Cup", 2, "Ann,Rob,")]))
    == "Line 3: “away_player” is Rob, but an earlier row of this game has Bob."
}

// Each bit makes one letter a capital, or one underscore a space.
fn respelled(name: Str, bits: u16) -> Text {
  List
    .filled_by(name.size, at => {
      letter = name[at..at + 1]
      if (bits >> at) % 2 == 0 { "{letter}" } else { letter.upper_ascii().replace("_", " ") }
    })
    .join("")
}

const extra_names: List<Text> = [
  "", "_", "notes", "my_notes", "home_plyer", "homeplayer", "match-games", "date", "match_games",
]

type ExtraName = Size where it < extra_names.size
data Extra { name: ExtraName, spelling: u16, place: u8 }
type Extras = List<Extra> where it.size <= 4

test "however a file's columns are headed, each is read or named, or else it's there twice" (
  spellings: [u16; 17],
  extras: Extras,
) {
  var rows = csv.rows(write(match_night()), ',')
  for column, edit name in rows[0] { name = respelled(name, spellings[column]) }
  var is_extra = List.filled(all_columns.size, false)
  for extra in extras {
    place = Int(extra.place) % (is_extra.size + 1)
    is_extra.insert(place, true)
    rows[0].insert(place, respelled(extra_names[extra.name], extra.spelling))
    for edit row in rows[1..] { row.insert(place, "7") }
  }

  text = rows.map(row => row.join(",")).join("\n")
  var named = List<Text>()
  for column, written in rows[0] {
    if is_extra[column] and not written.is_blank() { named.push(written) }
  }

  names = all_columns + named.map(written => written.lower_ascii().replace(" ", "_"))
  if Set.of(names).size < names.size {
    expect complaint(text).starts_with("That file has one column twice")
  } else {
    expect read(text) == Contents { league: match_night(), unanswered: [], ignored: named }
  }
}

test "spaces round a heading don't count, and any number of headings may be just spaces" {
  text = "{columns.join(", ")},\u{a0}match\u{a0}games , , \n{details},1,2,3,,,,,5,a,b"
  expect read(text).league.games_in_a_match("Winter") == 5 and read(text).ignored == []
}

test "a row with more cells than the headings, or fewer, refuses the file" {
  expect complaint(file_with(["{details},1,2,3,12,8,4,", "{details},2,2,3,2,8,4{each("", ",,")}"]))
    == "Line 3 isn’t CSV: {csv.ErrorKind.wrong_cell_count.message()}."
}
