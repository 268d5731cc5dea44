import ./examples { close_game, day, deal, game_of, small_league }
import ./game { Deal }
import ./sample { sample_league }

fn file_with(rows: [Str]) -> Text { "{columns.join(",")}\n{rows.join("\n")}\n" }

fn complaint(text: Str) -> Text {
  _ = read(text) catch bad { return bad.message }
  ""
}

const heading = "L,Winter,2026-11-03,Fleece,Crown,31,home"

test "a league is written with a row for each deal" {
  expect write(League { name: "L", games: [close_game()] }).lines()[1..]
    == ["{heading},1,2,3,12,8,4,", "{heading},2,4,5,16,24,20,"]
}

test "what's written reads back" {
  odd = Game {
    ..game_of([Deal { ..deal([40, 50]), dealer_pegged_first: true }]),
    home: "=The \"Crown\", Otley",
    away: "'t Owd Tup",
  }

  for league in [sample_league, small_league(), League { name: "+1", games: [odd, odd] }] {
    expect read(write(league)) == league
  }
}

test "a file that a spreadsheet has saved is read" {
  league = read(file_with([",Winter,3/11/2026,Fleece,Crown,31,home,1,2,3,,,,", ",,,,,,,,,,,,,"]))
  expect league == League { name: "Our league", games: [game_of([deal([2, 3])])] }
  expect league.games[0].date == day("2026-11-03")
}

test "a bad file is refused, with its line" {
  good = "{heading},1,2,3,12,8,4,"
  expect complaint(file_with([good, "{heading},2,2,3,19,8,4,"]))
    .starts_with("Line 3: Deal 2, non-dealer’s hand")
  expect complaint(file_with([good, "{heading},3,2,3,2,8,4,"])).starts_with("Line 3: A game’s rows")
  expect complaint(file_with([good, "{heading.replace("Crown", "Swan")},2,2,3,2,8,4,"]))
    .starts_with("Line 3: A game’s rows")
  expect complaint(file_with([good.replace("11-03", "02-30")]))
    .starts_with("Line 2: Write the date")
  expect complaint(file_with([good.replace("home", "Fleece")]))
    .starts_with("Line 2: The first dealer")
  expect complaint(file_with(["{good}me"])).starts_with("Line 2: “pegged_first”")
  expect complaint(file_with(["a,\"b"])).starts_with("Line 2 isn’t CSV")
  expect complaint(file_with([])) == "There are no deals in that file."
  expect complaint(each("", "name,age\nAnn,3")).starts_with("That file has no “league” column.")
}

test "no damage to a file makes the reader panic" (place: u16, junk: Text) {
  text = write(small_league())
  _ = complaint("{text.first_bytes(Int(place) % text.size)}{junk}")
}
