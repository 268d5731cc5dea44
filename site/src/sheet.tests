import ./examples { close_game, day, deal, game_of, played_by }
import ./sample { sample_league }

fn sheet_with(rows: [Str]) -> Sheet {
  Sheet {
    ..Sheet.of(close_game()),
    rows: rows.map(row => Row { cells: row.split(',').list().map(cell => "{cell}") }),
  }
}

fn complaint(sheet: Sheet) -> Text { sheet.problem()?.message else "" }

test "every sample game comes back from its sheet unchanged" {
  for game in sample_league.games { expect Sheet.of(game).finish([]) == game }
}

test "scores that can't be made are refused" {
  for bad in ["19", "25", "26", "27", "30", "-1", "2.5", "ten", "99999999999999999999"] {
    expect sheet_with(["1,2,{bad},4,5"]).finish([]) fails Problem {
      field: :cell(0, :pone_hand),
      ..,
    }
  }

  expect complaint(sheet_with(["19,25,28, 29 ,0"])) == ""
  expect complaint(sheet_with(["61,2,3,4,5"]))
    == "Deal 1, non-dealer’s play: Nobody pegs more than 60 in one play."
}

test "a whole number of any length is told its limit, and anything else that it isn't one" {
  nines = "9".repeat(each(2, 18, 19, 23, 400))
  expect complaint(sheet_with(["1,2,{nines},4,5"]))
    == "Deal 1, non-dealer’s hand: A hand or a crib can score up to 24, or else 28 or 29."
  expect complaint(sheet_with(["{nines},2,3,4,5"]))
    == "Deal 1, non-dealer’s play: Nobody pegs more than 60 in one play."
  for typed in ["1x", "{nines}x", "-{nines}"] {
    expect complaint(sheet_with(["1,2,{typed},4,5"]))
      == "Deal 1, non-dealer’s hand: Write the points as a whole number."
  }
}

test "a blank is fine at the end or after the finish, but not in the middle" {
  expect complaint(sheet_with(["1,2,3,,", ",,,,"])) == ""
  expect complaint(sheet_with(["1,2,3,29,", ",,,,", ",,8,,"])) == ""
  expect sheet_with(["1,2,3,,5"]).finish([]) fails Problem { field: :cell(0, :dealer_hand), .. }
  expect sheet_with(["1,2,3,4,5", ",,,,", "1,,,,"]).finish([]) fails Problem {
    field: :cell(1, :pone_play),
    ..,
  }

  expect sheet_with([]).finish([]) fails Problem { field: :cell(0, :pone_play), .. }
}

test "a cell that only looks blank is blank" {
  expect sheet_with(["1,2,3,\u{a0},", "\u{200b},,,,"]).finish([]) == game_of([deal([1, 2, 3])])
  expect sheet_with(["1,2,\u{a0},4,"]).finish([]) fails Problem { field: :cell(0, :pone_hand), .. }
}

// What's typed in each of six cells: the first deal's, and one of the second's.
table Typed | text: Str | worth: Int {
  blank     | ""        | 0
  nothing   | "0"       | 0
  few       | "2"       | 2
  plenty    | "29"      | 29
}

// A plain model, which reads the cells in counting order as far as the first blank.
fn should_accept(cells: [Typed], dealer_pegged_first: Bool) -> Bool {
  var order: List<Int> = [0, 1, 2, 3, 4, 5], home = 0, away = 0
  if dealer_pegged_first { order.swap(0, 1) }
  for turn, cell in order {
    if cells[cell] == :blank {
      return turn > 0 and order[turn..].all(it => cells[it] == :blank)
    }

    if cell is 0 | 2 { away += cells[cell].worth } else { home += cells[cell].worth }
    if max(home, away) >= 31 { return true }
  }

  true
}

test "every small sheet is accepted, unless a blank would hide points that count" {
  dealer_pegged_first = each(false, true)
  for choice in 0..4096 {
    cells = List.filled_by(6, cell => Typed.all[(choice >> (2 * cell)) % 4])
    var sheet = sheet_with([cells[..5].map(cell => cell.text).join(","), "{cells[5].text},,,,"])
    sheet.rows[0].dealer_pegged_first = dealer_pegged_first
    expect (sheet.problem() is none) == should_accept(cells, dealer_pegged_first)
  }
}

test "the top of the sheet has to be filled in" {
  sheet = Sheet.of(close_game())
  expect complaint(Sheet { ..sheet, home: " " }) == "Name the home side."
  expect complaint(Sheet { ..sheet, away: "" }) == "Name the away side."
  expect complaint(Sheet { ..sheet, away: "FLEECE " }) == "A side can’t play itself."
  expect complaint(Sheet { ..sheet, date: none }) == "Give the date of the game."
  expect complaint(Sheet { ..sheet, season: "" }) == "Name the season."
  expect Sheet { ..sheet, target: each("0", "362", "") }.finish([]) fails Problem {
    field: :top(:target),
    ..,
  }
}

test "a year is typed in four figures" {
  expect typed_date(each("", "0026-10-27", "0999-12-31", "20266-10-27")) is none
  for text in ["1000-01-01", "2026-10-27", "9999-12-31"] { expect typed_date(text) == day(text) }
}

test "names take the spelling that the league already has" {
  sheet = Sheet { ..Sheet.of(close_game()), home: " crown", away: " Red  Lion ", season: "WINTER" }
  game = sheet.finish([close_game()])
  expect [game.home, game.away, game.season] == ["Crown", "Red Lion", "Winter"]
}

test "a space that's pasted from a web page or a spreadsheet is a space" {
  pasted = each("Red\u{a0}Lion", "Red\tLion", "red \u{202f}\nlion\u{a0}")
  known = Game { ..close_game(), home: "Red Lion", season: "Red Lion" }
  game = Sheet { ..Sheet.of(known), home: pasted, season: pasted }.finish([known])
  expect game == known
  expect complaint(Sheet { ..Sheet.of(known), away: pasted }) == "A side can’t play itself."
}

test "a name that was saved with such a space is still the same team" {
  known = Game { ..close_game(), home: "Red\u{a0}Lion" }
  expect Sheet { ..Sheet.of(known), home: "Red Lion" }.finish([known]) == known
  expect Sheet { ..Sheet.of(known), away: "Red Lion" }.finish([known]) fails Problem {
    field: :top(:away),
    ..,
  }
}

test "a player takes the spelling that their own team has, at home or away" {
  known = [played_by("O'Neil", "DAVE", close_game())]
  turned = Sheet { ..Sheet.of(close_game()), home: "crown", away: "fleece" }
  game = Sheet { ..turned, home_player: "dave ", away_player: "o’neil" }.finish(known)
  expect (game.home_player, game.away_player) == ("DAVE", "O'Neil")
  strangers = Sheet { ..turned, home_player: " o’neil", away_player: "Dave" }.finish(known)
  expect (strangers.home_player, strangers.away_player) == ("o’neil", "Dave")
  lone = Sheet { ..turned, home_player: " \u{a0}", away_player: "Ann  Lee" }.finish(known)
  expect (lone.home_player, lone.away_player) == (none, "Ann Lee")
}

test "a new sheet carries on from the last game" {
  today = day("2027-01-09")
  expect Sheet.blank(League { name: "", games: [close_game()] }, today)
    == Sheet { season: "Winter", date: today, target: "31" }
  expect Sheet.blank(League { name: "" }, today)
    == Sheet { season: "2027", date: today, target: "121" }
}

fn asks(points: [Points]) -> Bool {
  game = game_of([deal(points)], target: 5)
  order_matters(Race.of(game), game, 0)
}

test "the order isn't asked of a deal before the last, or of one after the finish" {
  game = game_of([deal([1, 1, 0, 0, 0]), deal([5, 6, 0, 0, 0]), deal([5, 6])], target: 5)
  expect [0, 1, 2].map(number => order_matters(Race.of(game), game, number)) == [false, true, false]
}

test "the order of pegging is asked only when both peg and the play ends the game" {
  expect asks([5, 6]) and asks([5, 1]) and asks([1, 5])
  expect not (asks([5, 0]) or asks([0, 5]) or asks([5]) or asks([4, 4]) or asks([4, 4, 2]))
}

fn winner_of(game: Game) -> Side? { Race.of(game).winner() }

test "with nothing answered, a sheet is accepted just if the order of play can't pick its winner" {
  (first_dealer, is_ticked) = (each(Side.all), each(false, true))
  for target in 1..=9 {
    for choice in 0..1024 {
      [a, b, hand, c, d] = List.filled_by(5, cell => [0, 1, 2, 4][(choice >> (2 * cell)) % 4])
        else panic("there are five")
      var sheet = sheet_with(["{a},{b},{hand},1,0", "{c},{d},2,,"])
      (sheet.target, sheet.first_dealer) = ("{target}", first_dealer)
      var winners = Set<Side?>()
      for orders in 0..4 {
        for number, edit row in sheet.rows { row.dealer_pegged_first = (orders >> number) % 2 == 1 }
        _ = winners.add(winner_of(sheet.so_far()))
      }

      for edit row in sheet.rows { row.dealer_pegged_first = is_ticked }
      expect (sheet.problem() is none) == (winners.size == 1)
    }
  }
}

// Marks are alike if they have the same family.
table Mark  | text: Str | family: Int {
  straight  | "'"       | 1
  opening   | "‘"       | 1
  closing   | "’"       | 1
  hyphen    | "-"       | 2
  en_dash   | "–"       | 2
  em_dash   | "—"       | 2
  space     | " "       | 3
  no_break  | "\u{a0}"  | 3
  quote     | "\""      | 4
  full_stop | "."       | 5
  left_out  | ""        | 6
}

test "two names are one, in the first spelling, just if all their marks are alike" {
  for first in Mark.all {
    for later in Mark.all {
      known = "Ma{first.text}Pa{first.text}s"
      typed = "MA{later.text}PA{later.text}S"
      is_alike = first.family == later.family
      league = [Game { ..close_game(), away: known, season: known }]
      sheet = Sheet { ..Sheet.of(close_game()), season: typed }
      at_home = Sheet { ..sheet, home: typed }.finish(league)
      visiting = Sheet { ..sheet, away: typed }.finish(league)
      for name in [at_home.home, visiting.away, visiting.season] {
        expect name == (if is_alike { known } else { typed.replace("\u{a0}", " ") })
      }

      expect (Sheet { ..sheet, home: known, away: typed }.problem() is none) == not is_alike
    }
  }
}
