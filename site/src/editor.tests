// The sheet on which a game is entered. The helpers come first, and then the tests by subject.
import test_tabs { BrowserTab, css, open_tab, role, wait }
import ./examples {
  ann_v_bob, away_win, close_game, deal, game_of, home_win, league_of, match_night, unfinished_game,
}
import ./league { League }
import ./pages { caption, go, level, open_league, open_small_league, players, rows, teams }

with test_tabs

const parts: List<Text> = [
  "non-dealer’s play", "dealer’s play", "non-dealer’s hand", "dealer’s hand", "crib",
]

fn type_deal(tab: BrowserTab, number: Int, points: [Int]) {
  for turn, worth in points { tab.type("Deal {number}, {parts[turn]}", "{worth}") }
}

fn type_and_enter(tab: BrowserTab, text: Str) {
  for letter in text.chars { tab.press("{letter}") }
  tab.press("enter")
}

// A test's browser has the month first. A key goes to the box's first part as it takes the focus.
fn key_in_date(tab: BrowserTab, keys: [Str]) {
  tab.focus("Target")
  tab.focus("Date")
  for key in keys { tab.press(key) }
}

fn suggestions(tab: BrowserTab, field: Str, typed: Str) -> List<Text> {
  tab.type(field, typed)
  shown = tab.texts(css("[role=option]"))
  tab.press("tab")
  shown
}

fn begin_game(tab: BrowserTab, target: Str = "31") {
  tab.click("Enter a game")
  tab.type("Home side", "Swan")
  tab.type("Away side", "crown")
  tab.press("tab")
  tab.type("Date", "2027-01-12")
  tab.type("Target", target)
}

fn begin_match(tab: BrowserTab, deal: [Int]) {
  begin_game(tab)
  for (field, typed) in [
    ("Home side", "Fleece"),
    ("Away side", "Crown"),
    ("Home player", "Ann"),
    ("Away player", "Bob"),
    ("Season", "Winter"),
  ] {
    _ = suggestions(tab, field, typed)
  }

  tab.type("Date", "2026-11-03")
  type_deal(tab, 1, deal)
}

// Fleece are on 29 and Crown on 26, and Crown deal.
fn begin_close_finish(tab: BrowserTab, plays: [Int]) {
  begin_game(tab)
  tab.type("Home side", "Fleece")
  tab.press("tab")
  tab.type("Away side", "Crown")
  tab.press("tab")
  tab.type("Date", "2026-11-03")
  type_deal(tab, 1, [2, 3, 24, 20, 6])
  type_deal(tab, 2, plays)
}

fn respell_home_side(tab: BrowserTab, name: Str) {
  tab.click("Edit scores")
  tab.type("Home side", name)
  tab.press("tab")
  tab.click("Save game")
}

fn top_of_sheet(tab: BrowserTab) -> List<Text> {
  ["Home side", "Away side", "Home player", "Away player", "Date", "Season", "Target"].map(
    field => tab.value(field)
  )
}

fn running_scores(tab: BrowserTab) -> List<Text> { tab.texts(css(".line:not(.titles) .score")) }

fn standing(tab: BrowserTab) -> Text { tab.texts(css(".standing")).join("") }

fn chosen(tab: BrowserTab) -> List<Text> { tab.texts(css(".question label:has(:checked)")) }

fn warns_of_loss(tab: BrowserTab) -> Bool { tab.screen().contains("may not have been saved") }

fn game_count(tab: BrowserTab) -> Text {
  go(tab, "League")
  caption(tab)[1].cut(' ').0
}

// --- Entering a game ---

test "a game is entered, ends at its target, and is there after a reload" {
  tab = open_small_league()
  tab.type("Follow", "Woolpack")
  begin_game(tab)
  type_deal(tab, 1, [2, 3, 12, 8, 4])
  expect standing(tab).starts_with("Swan 15–14 crown. The game goes on")
  expect tab.count(css(".late")) == 0
  type_deal(tab, 2, [4, 5, 16, 24, 20])
  expect standing(tab).starts_with("Swan win. Swan 31–19 crown.")
  expect tab.texts(css(".line:has([id^=cell-1]) label:not(.late) small"))
    == ["Swan", "crown", "Swan"]
  tab.click("Save game")
  expect caption(tab) == ["Swan v Crown", "12 Jan 2027 · Spring · first to 31"]
  expect players(tab) == "Swan 31 100.0% Crown 19 0.0%"
  tab.reload()
  expect game_count(tab) == "4"
}

test "a scorecard that's entered late is drawn at its date, in its own season" {
  tab = open_small_league()
  begin_game(tab)
  tab.type("Date", "2026-11-05")
  tab.type("Season", "winter")
  tab.press("tab")
  type_deal(tab, 1, [2, 3, 12, 8, 4])
  tab.click("Save game")
  expect caption(tab) == ["Swan v Crown", "5 Nov 2026 · Winter · first to 31"]
  go(tab, "Earlier")
  expect caption(tab)[0] == "Fleece v Crown" and tab.is_disabled("Earlier")
  go(tab, "Season")
  expect caption(tab) == ["Winter", "3 games · 3 Nov 2026 to 10 Nov 2026"]
  go(tab, "Later")
  expect caption(tab) == ["Spring", "1 game · 5 Jan 2027"] and tab.is_disabled("Later")
}

test "a mistake is explained, and the game is saved once it's mended" {
  tab = open_small_league()
  begin_game(tab)
  type_deal(tab, 1, [2, 3, 19, 8, 4])
  tab.click("Save game")
  expect tab.has_text(css(".problem"), "Deal 1, non-dealer’s hand: No five cards score 19.")
  expect tab.is_focused("Deal 1, non-dealer’s hand")
  tab.type("Deal 1, non-dealer’s hand", "")
  expect tab.has_text(css(".problem"), "If nothing was scored, write 0.")
  tab.type("Deal 1, non-dealer’s hand", "0")
  expect tab.count(css(".problem")) == 0
  tab.click("Save game")
  expect tab.has_text(css(".report"), "isn’t finished")
}

test "each mistake at the top of the sheet is explained, and its box gets the focus" {
  (box, typed, message) = each(
    ("Home side", "", "Name the home side."),
    ("Away side", "", "Name the away side."),
    ("Away side", "FLEECE", "A side can’t play itself."),
    ("Date", "", "Give the date of the game."),
    ("Season", "", "Name the season."),
    ("Target", "362", "The target has to be from 1 to 361. It’s usually 121."),
  )

  tab = open_league(ann_v_bob([home_win()]))
  tab.click("Edit scores")
  tab.type(box, typed)

  // Leaving Target adds a blank deal here, which would move the button in the middle of a click.
  if box == "Target" { tab.press("tab") }
  tab.click("Save game")
  expect tab.texts(css(".problem")) == [message] and tab.is_focused(box)
}

test "a deal that was entered twice can be removed" {
  tab = open_small_league()
  begin_game(tab, target: "121")
  type_deal(tab, 1, [1, 1, 2, 2, 2])
  type_deal(tab, 2, [2, 3, 12, 8, 4])
  tab.click("Remove deal 1")
  expect tab.value("Deal 1, non-dealer’s hand") == "12" and standing(tab).starts_with("Swan 15–14")
}

test "a half-filled sheet isn't lost to Escape" {
  tab = open_small_league()
  tab.click("Enter a game")
  tab.click("Cancel")
  expect tab.count(css("dialog")) == 0
  begin_game(tab)
  type_deal(tab, 1, [2])
  tab.press("escape")
  tab.click("Keep typing")
  expect tab.value("Deal 1, non-dealer’s play") == "2"
  tab.click("Cancel")
  tab.click("Discard")
  expect game_count(tab) == "3"
  tab.click("Enter a game")
  expect tab.value("Home side") == ""
}

test "a full store doesn't say that the game was saved" {
  tab = open_small_league()
  tab.set_storage_full(true)
  tab.click("Edit scores")
  tab.type("Deal 1, crib", "2")
  tab.click("Save game")
  expect not tab.screen().contains("Saved Crown v Fleece")
  tab.set_storage_full(false)
  tab.click("Edit scores")
  tab.click("Save game")
  expect tab.screen().contains("Saved Crown v Fleece")
}

test "a phone shows the running score by each deal, and nothing scrolls sideways" {
  tab = open_small_league()
  tab.resize(390, 800)
  begin_close_finish(tab, [2, 5])
  expect not tab.overflows_horizontally(css("dialog"))
  type_deal(tab, 2, [2, 4])
  expect running_scores(tab) == ["29–26", "31–26"]
  for selector in ["html", "dialog", ".scoresheet"] {
    expect not tab.overflows_horizontally(css(selector))
  }
}

// --- Save and enter next ---

test "Save and enter next saves, and opens an empty sheet for the same match" {
  tab = open_league(league_of([]))
  begin_match(tab, [2, 3, 4, 20, 8])
  tab.click("Save and enter next")
  expect tab.has_text(css(".toasts"), "Saved Fleece v Crown.") and tab.is_focused("Home player")
  expect top_of_sheet(tab) == ["Fleece", "Crown", "", "", "2026-11-03", "Winter", "31"]
  expect running_scores(tab) == [""] and parts.all(part => tab.value("Deal 1, {part}") == "")
  tab.click("Cancel")
  expect tab.count(css("dialog")) == 0 and players(tab) == "Ann Fleece 31 100.0% Bob Crown 6 0.0%"
  tab.reload()
  expect game_count(tab) == "1"
}

test "Save and enter next is refused as Save is, and the sheet stays as typed" {
  tab = open_league(league_of([]))
  begin_match(tab, [2, 3, 19, 20, 8])
  tab.click("Save and enter next")
  expect tab.has_text(css(".problem"), "No five cards score 19.") and not tab.is_visible("Undo")
  expect tab.is_focused("Deal 1, non-dealer’s hand") and tab.value("Deal 1, dealer’s hand") == "20"
  expect top_of_sheet(tab) == ["Fleece", "Crown", "Ann", "Bob", "2026-11-03", "Winter", "31"]
}

test "the sheet after a correction is a new game, and so is the one after that" {
  tab = open_league(league_of([close_game()]))
  tab.click("Edit scores")
  for _ in 0..2 {
    tab.click("Save and enter next")
    expect tab.is_visible("Enter a game") and not tab.is_visible("Delete game")
    type_deal(tab, 1, [2, 3, 4, 20, 8])
  }

  tab.click("Save game")
  expect caption(tab)[0] == "Fleece v Crown, game 3 of 3"
}

// --- Correcting and deleting ---

test "a correction changes the winner, and can be undone and redone" {
  tab = open_small_league()
  tab.click("Edit scores")
  tab.type("Deal 2, non-dealer’s hand", "8")
  tab.click("Save game")
  expect players(tab) == "Crown 31 100.0% Fleece 7 0.0%"
  expect game_count(tab) == "3"
  tab.click("Undo")
  expect players(tab) == "Crown 26 0.0% Fleece 31 100.0%" and tab.is_disabled("Undo")
  tab.click("Redo")
  go(tab, "Game")
  expect not players(tab).starts_with("Crown 26")
}

test "a game that's moved to another night leaves its match, and its twin stays behind" {
  tab = open_league(ann_v_bob([home_win(), away_win(), home_win()]))
  tab.click("Every game")
  go(tab, "Zoom to Fleece v Crown, game 3 of 3, 3 Nov 2026")
  tab.click("Edit scores")
  tab.type("Date", "2026-11-10")
  tab.click("Save game")
  expect level(tab) == "Game"
    and caption(tab) == ["Fleece v Crown", "10 Nov 2026 · Winter · first to 31"]
  expect rows(tab, ".team-table") == ["Fleece 2 1 1 0 2 1 3", "Crown 2 0 1 1 1 2 1"]
  expect tab.is_visible("Zoom to Fleece v Crown, game 1 of 2, 3 Nov 2026")
    and tab.texts(css(".results tbody td:nth-child(5)")) == ["31–6", "31–6", "1–31"]
  tab.click("Undo")
  expect rows(tab, ".team-table") == ["Fleece 1 1 0 0 2 1 2", "Crown 1 0 0 1 1 2 0"]
}

test "deleting the last game leaves an empty league, and Undo brings it back" {
  tab = open_league(League { name: "New" })
  expect tab.is_visible("No games yet")
  begin_game(tab)
  tab.type("Season", "First")
  tab.press("tab")
  type_deal(tab, 1, [2])
  tab.click("Save game")
  tab.click("Edit scores")
  tab.click("Delete game")
  expect tab.is_visible("No games yet")
  tab.click("Undo")
  expect game_count(tab) == "1"
}

test "two tabs that correct one game at once lose neither's work" {
  first = open_small_league()
  second = open_tab("/")
  first.click("Edit scores")
  second.click("Edit scores")
  first.type("Deal 1, crib", "2")
  second.type("Deal 1, crib", "4")
  first.click("Save game")
  expect first.is_visible("Undo")
  second.click("Save game")
  wait(100ms)
  expect second.has_text(css(".toasts"), "Another tab had changed that game")
  expect game_count(first) == "4" and not first.is_visible("Undo")
}

test "a game that another tab has just corrected isn't deleted" {
  first = open_small_league()
  second = open_tab("/")
  second.click("Edit scores")
  first.click("Edit scores")
  first.type("Deal 1, crib", "2")
  first.click("Save game")
  second.click("Delete game")
  expect second.has_text(css(".toasts"), "so it wasn’t deleted") and game_count(second) == "3"
}

// --- Names ---

test "a team is suggested however its marks are typed, and can't play itself" {
  tab = open_league(League { name: "L", games: [Game { ..close_game(), home: "King's-Arms" }] })
  begin_game(tab)
  for typed in ["King’s–", "King‘s—"] {
    tab.type("Home side", typed)
    expect tab.texts(css("[role=option]")) == ["King's-Arms"]
  }

  tab.type("Home side", "King’s–Arms")
  tab.press("escape")
  tab.type("Away side", "King's-Arms")
  tab.press("tab")
  tab.click("Save game")
  expect tab.texts(css(".problem")) == ["A side can’t play itself."]
}

test "the sheet suggests each side's own players, and saves them in their first spelling" {
  tab = open_league(match_night())
  begin_game(tab)
  expect suggestions(tab, "Home player", "a") == []
  _ = suggestions(tab, "Home side", "FLEECE")
  expect suggestions(tab, "Home player", "a") == ["Ann", "Dave"]
  expect suggestions(tab, "Away player", "a") == ["Dave"]
  _ = suggestions(tab, "Home player", "ann")
  _ = suggestions(tab, "Away player", "")
  type_deal(tab, 1, [2, 3, 4, 20, 8])
  tab.click("Save game")
  expect players(tab) == "Ann Fleece 31 100.0% Crown 6 0.0%"
  tab.click("Edit scores")
  expect tab.value("Home player") == "Ann" and tab.value("Away player") == ""
}

test "a team can be respelled in its only game, but not in one of two that are alike" {
  tab = open_league(League { name: "Twice", games: [close_game(), close_game()] })
  respell_home_side(tab, "FLEECE")
  expect teams(tab) == ["Crown", "Fleece"] and game_count(tab) == "2"
  tab.click("Edit scores")
  tab.click("Delete game")
  respell_home_side(tab, "FLEECE")
  expect teams(tab) == ["Crown", "FLEECE"] and game_count(tab) == "1"
}

test "correcting the game that first named a split team keeps that spelling" {
  later = Game { ..unfinished_game(), home: "King’s Arms" }
  tab = open_league(League {
    name: "L",
    games: [Game { ..close_game(), home: "King's Arms" }, later],
  })

  tab.click("Edit scores")
  tab.type("Deal 1, crib", "2")
  tab.click("Save game")
  expect caption(tab)[0] == "King's Arms v Crown"
}

// --- The date ---

test "a short year is asked for again, and stays in its box with no warning" {
  tab = open_tab("/")
  tab.click("Edit scores")
  key_in_date(tab, ["1", "0", "2", "7", "2", "6"])
  tab.click("Save and enter next")
  expect tab.texts(css(".problem")) == ["Give the date of the game."]
  expect tab.value("Date") == "0026-10-27" and not warns_of_loss(tab)
  tab.click("Cancel")
  tab.click("Keep typing")
  expect tab.value("Date") == "0026-10-27" and not warns_of_loss(tab)
  key_in_date(tab, ["right", "right", "2", "0", "2", "6"])
  tab.click("Save game")
  expect caption(tab)[1].starts_with("27 Oct 2026") and not warns_of_loss(tab)
}

// A date with a part missing has no value, so each is mended to see that its other parts were kept.
test "whatever is wrong in the sheet's boxes, no click that leaves it open loses any of it" {
  set_time_limit(120s)
  (slip, mend) = each(
    (["right", "right", "7"][..], ["right", "right", "2", "0", "2", "7"][..]),
    (["right", "right", "9", "9", "9"][..], ["right", "right", "2", "0", "2", "7"][..]),
    (["right", "right", "2", "0", "2", "7", "7"][..], ["right", "right", "2", "0", "2", "7"][..]),
    (["backspace"][..], ["1"][..]),
  )

  tab = open_small_league()
  tab.click("Edit scores")
  tab.type("Target", "3l")
  tab.type("Deal 1, crib", "1x")
  for clicks in [
    ["Save game"][..],
    ["Save and enter next"],
    ["Cancel", "Keep typing"],
    ["Deal 1, crib"],
    ["Remove deal 2"],
  ] {
    key_in_date(tab, slip)
    before = top_of_sheet(tab)
    for label in clicks { tab.click(label) }
    expect top_of_sheet(tab) == before and tab.value("Deal 1, crib") == "1x"
    expect tab.texts(role(:alert)) == ["Give the date of the game."]
    key_in_date(tab, mend)
    expect tab.value("Date") == "2027-01-05"
  }
}

test "however the sheet is closed after a date has been typed, there's no warning" {
  (year, clicks) = each(
    ("7", ["Cancel", "Discard"][..]),
    ("7", ["Delete game"][..]),
    ("2028", ["Save and enter next", "Cancel"][..]),
  )

  tab = open_small_league()
  tab.click("Edit scores")
  tab.type("Date", "{year.pad_start(4, fill: '0')}-01-05")
  for label in clicks { tab.click(label) }
  expect tab.count(css("dialog")) == 0 and tab.count(role(:alert)) == 0
}

// --- Who pegged out first ---

test "when both could peg out, the secretary says who did" {
  tab = open_small_league()
  begin_game(tab, target: "5")
  type_deal(tab, 1, [5])
  expect tab.count(css(".order")) == 0
  type_deal(tab, 1, [5, 6])
  tab.click(role(:radio, "Swan"))
  tab.click("Save game")
  expect players(tab) == "Swan 5 100.0% Crown 0 0.0%"
}

test "when both could peg out, nobody wins until the secretary has said who did" {
  tab = open_small_league()
  begin_close_finish(tab, [2, 5])
  expect not standing(tab).contains("win")
  tab.click("Save game")
  expect tab.texts(css(".problem")) == ["Deal 2: Say who pegged out first."]
  expect tab.is_focused(role(:radio, "Fleece")) and chosen(tab) == []
  expect tab.texts(css(".question label")) == ["Fleece", "Crown"] and tab.count(css(".order")) == 0
  expect standing(tab) == "Fleece 29–26 Crown before deal 2. Say who pegged out first."
  expect running_scores(tab) == ["29–26", ""] and tab.count(css(".late.kind-play")) == 0
}

test "the side that's named wins, and Edit scores shows that answer and doesn't ask again" {
  (named, result) =
    each(("Crown", "Fleece 29 0.0% Crown 31 100.0%"), ("Fleece", "Fleece 31 100.0% Crown 26 0.0%"))
  tab = open_small_league()
  begin_close_finish(tab, [2, 5])
  tab.click(role(:radio, named))
  expect standing(tab).starts_with("{named} win.")
  tab.click("Save game")
  expect players(tab) == result
  tab.click("Edit scores")
  expect chosen(tab) == [named]
  tab.click("Save game")
  expect tab.count(css("dialog")) == 0 and players(tab) == result
}

test "the keyboard can give either answer" {
  tab = open_small_league()
  begin_close_finish(tab, [2, 5])
  tab.click("Save game")
  tab.press("space")
  expect standing(tab).starts_with("Fleece win.") and tab.count(css(".problem")) == 0
  tab.press("right")
  expect standing(tab).starts_with("Crown win.") and chosen(tab) == ["Crown"]
}

test "a change of dealer asks again, and doesn't hand the game to the other side" {
  tab = open_small_league()
  begin_close_finish(tab, [2, 5])
  tab.click(role(:radio, each("Fleece", "Crown")))
  tab.type("First dealer", "Crown")
  expect chosen(tab) == [] and not standing(tab).contains("win")
  tab.click(role(:radio, "Crown"))
  expect standing(tab).starts_with("Crown win. Fleece 26–31 Crown.")
}

test "when only one side reaches the target, the tick box is optional" {
  tab = open_small_league()
  begin_close_finish(tab, [2, 5])
  type_deal(tab, 2, [2, 4])
  is_ticked = each(false, true)
  if is_ticked { tab.click(css(".order input")) }
  tab.click("Save game")
  expect players(tab) == "Fleece 31 100.0% Crown {if is_ticked { 30 } else { 26 }} 0.0%"

  // Neither a tick nor a blank said who pegged out, so a correction that raises the question asks
  // it.
  tab.click("Edit scores")
  type_deal(tab, 2, [2, 5])
  tab.click("Save game")
  expect tab.is_focused(role(:radio, "Fleece")) and chosen(tab) == []
}

test "when the away side deals, the sheet names it as the one that may have pegged first" {
  tab = open_small_league()
  begin_game(tab, target: "5")
  tab.type("First dealer", "crown")
  type_deal(tab, 1, [4, 6])
  expect tab.has_text(css(".order"), "Tick if crown pegged these points before Swan pegged")
  type_deal(tab, 1, [5, 6])
  tab.click(role(:radio, "crown"))
  tab.click("Save game")
  expect players(tab) == "Swan 0 0.0% Crown 5 100.0%"
}

test "nothing is asked about a play that came after the finish" {
  tab = open_small_league()
  begin_close_finish(tab, [2, 5])
  tab.type("Deal 1, crib", "8")
  expect tab.count(css(".question, .order")) == 0 and tab.count(css(".late.kind-play")) == 2
  tab.click("Save game")
  expect players(tab) == "Fleece 31 100.0% Crown 26 0.0%"
}

// --- The keyboard ---

test "Enter goes from box to box at the top of the sheet, and on to the first deal" {
  tab = open_league(League { name: "New" })
  tab.click("Enter a game")
  for name in ["Fleece", "Crown", "Ann", "Bob"] { type_and_enter(tab, name) }
  expect top_of_sheet(tab)[..4] == ["Fleece", "Crown", "Ann", "Bob"]
  expect tab.is_focused("First dealer")
  for next in ["Date", "Season", "Target", "Deal 1, non-dealer’s play"] {
    tab.press("enter")
    expect tab.is_focused(next)
  }

  expect tab.count(role(:alert)) == 0 and tab.is_visible("No games yet")
}

test "Enter takes a suggested name only once it's been moved to" {
  (is_moved_to, name) = each((false, "Fl"), (true, "Fleece"))
  tab = open_tab("/")
  tab.click("Enter a game")
  tab.type("Home side", "Fl")
  if is_moved_to { tab.press("down") }
  tab.press("enter")
  expect tab.value("Home side") == name and tab.is_focused("Away side")
  expect tab.count(css("[role=option]")) == 0
}

test "what's typed after Enter replaces the season and the target that were filled in" {
  tab = open_small_league()
  tab.click("Enter a game")
  tab.press_in("Date", "enter")
  for typed in ["Cup", "61"] { type_and_enter(tab, typed) }
  expect top_of_sheet(tab)[5..] == ["Cup", "61"]
}

test "Enter moves along the sheet and on to a new deal, and doesn't save" {
  tab = open_small_league()
  begin_game(tab)
  tab.press("enter")
  tab.focus("Deal 1, non-dealer’s play")
  for key in ["1", "2", "4", "6", "8", "3"] {
    tab.press(key)
    tab.press("enter")
  }

  expect tab.is_focused("Deal 2, dealer’s play")
  expect tab.texts(css(".line:not(.titles) .score")) == ["16–5", "19–5", ""]
  expect tab.count(role(:alert)) == 0
}

// The boxes are found on the page, so that one that's added later is tried too.
test "from any box of a sheet that's ready to save, Enter goes to the next and does nothing else" {
  tab = open_league(match_night())
  tab.click("Edit scores")
  top = List.filled_by(tab.count(css(".heading :is(input, select)")), index => {
    tab.name_of(css(".heading > :nth-child({index + 1}) :is(input, select)"))
  })

  boxes = top + parts.map(part => "Deal 1, {part}")
  before = boxes.map(box => tab.value(box))
  for next in 1..boxes.size {
    // Shift may still be down after a name such as "JJ".
    for key in if next <= top.size { ["enter", "shift+enter"][..] } else { ["enter"] } {
      tab.press_in(boxes[next - 1], key)
      expect tab.is_visible("Correct a game") and tab.is_focused(boxes[next])
    }
  }

  expect top.size == 8 and boxes.map(box => tab.value(box)) == before
  expect tab.count(role(:alert)) == 0 and not tab.is_visible("Undo")
}

test "a deal can be removed by the keyboard, and Tab still goes from box to box" {
  tab = open_small_league()
  tab.click("Edit scores")
  tab.press_in("Deal 1, crib", "tab")
  expect tab.is_focused("Deal 2, non-dealer’s play")
  tab.press("shift+tab")
  expect tab.is_focused("Remove deal 1")
  tab.press("enter")
  expect tab.value("Deal 1, dealer’s hand") == "16"
}

test "the keyboard reaches every control on the sheet" {
  tab = open_league(League {
    name: "Pegged out",
    games: [game_of([deal([1, 1, 0, 0, 0]), deal([5, each(1, 6)])], target: 5)],
  })

  tab.click("Edit scores")

  // Tab stops at the radio button that's chosen, and the arrows reach the other.
  controls =
    tab.count(css("dialog :is(button, input, select, a, summary):not([type=radio]:not(:checked))"))
  tab.focus("Save game")
  var reached = Set<Text>()
  for _ in 0..2 * controls {
    _ = reached.add(tab.name_of(css(":is(button, input, select, a, summary):focus-within")))
    if tab.is_focused("Home side") { break }
    tab.press("shift+tab")
  }

  expect reached.size == controls
}
