import test_tabs { BrowserTab, css, open_tab, role, wait }
import ./examples { ann_v_bob, day, deal, game_of, home_win, small_league }
import ./game { Game }
import ./pages {
  caption, choose, drop_file, open_file, open_league, open_small_league, rename_to, rows,
}

with test_tabs

test "a league of one's own starts empty, with none of the sample in it" {
  tab = open_tab("/")
  tab.click("Start your own league")
  expect tab.is_disabled("Start")
  tab.type("League’s name", "Otley & District")
  tab.click("Start")
  tab.reload()
  expect tab.is_visible("Otley & District") and tab.is_visible("No games yet")
  expect not tab.is_visible("Start your own league")
}

test "the sample is still called made up once it's been changed" {
  tab = open_tab("/")
  rename_to(tab, "Ours")
  expect tab.is_visible("Ours") and tab.is_visible("Start your own league")
  expect caption(tab)[1].starts_with("358 games")
  choose(tab, "Show the sample league")
  expect tab.is_visible("Replace Ours?")
}

test "real games aren't replaced without asking, and Undo brings them back" {
  tab = open_small_league()
  choose(tab, "Show the sample league")
  tab.click("Cancel")
  expect tab.is_visible("Test League")
  choose(tab, "Show the sample league")
  tab.click("Replace it")
  expect tab.is_visible("Calder Valley Crib League")
  tab.click("Undo")
  expect tab.is_visible("Test League")
}

test "the secretary's download opens in a reader's browser" {
  secretary = open_small_league()
  choose(secretary, "Download as CSV")
  file = secretary.downloads()[0]
  expect file.name == "Test League.csv"
  reader = open_tab("/", browser: "reader")
  choose(reader, "Open a CSV file…")
  drop_file(reader, file.name, file.body)
  expect reader.is_visible("Test League") and caption(reader) == caption(secretary)
  expect reader.texts(css(".teams td")) == secretary.texts(css(".teams td"))
}

test "a league's name loses the spaces round it, and names its download" {
  tab = open_league(ann_v_bob([home_win()]))
  rename_to(tab, "  Otley Crib  ")
  choose(tab, "Download as CSV")
  file = tab.downloads()[0]
  expect file.name == "Otley Crib.csv"
  expect file.text().lines()[1..]
    == ["Otley Crib,Winter,2026-11-03,Fleece,Crown,31,home,1,2,3,4,20,8,,Ann,Bob,"]
}

test "a bad file changes nothing, and a good one asks first" {
  tab = open_small_league()
  choose(tab, "Open a CSV file…")
  drop_file(tab, "photo.csv", [0xff, 0xd8, 0xff])
  expect tab.has_text(role(:alert), "That isn’t a text file.")
  text = league_file.write(League { ..small_league(), name: "Other" })
  drop_file(tab, "bad.csv", text.replace(",16,", ",19,"))
  expect tab.has_text(role(:alert), "Line 3: Deal 2")
  drop_file(tab, "good.csv", text)
  expect tab.is_visible("Replace Test League?")
  tab.click("Replace it")
  expect tab.is_visible("Other") and tab.count(css("dialog")) == 0
}

test "a saved league that can't be read is reported" {
  tab = open_small_league()
  damaged = "\{\"league\": 7}"
  tab.store_file("league", damaged.bytes)
  tab.store(:local, "league", if each(false, true) { damaged } else { none }, is_heard: false)
  tab.reload()
  wait(100ms)
  expect tab.has_text(role(:alert), "can’t be read")
}

fn notices(tab: BrowserTab) -> List<Text> {
  tab.screen().lines().filter(line => line.contains("the non-dealer, ")).map(line => "{line}")
}

// Both sides could peg out in each game, and the old page left `pegged_first` blank.
fn old_backup(days: [Int]) -> Text {
  game = game_of([deal([2, 3, 24, 20, 6]), deal([2, 5])])
  games = days.map(number => Game { ..game, date: day("2026-11-0{number}") })
  league_file.write(League { name: "Old", games }).replace(",non-dealer", ",")
}

test "a game that a file leaves to the non-dealer is named, until the notice is dismissed" {
  tab = open_tab("/")
  open_file(tab, old_backup([3]))
  wait(1m)
  expect tab.texts(css(".player > b")) == ["31", "26"]
  expect notices(tab).size == 1
    and tab.has_text(
      css(".toasts"),
      "1 game was given to the non-dealer, since the file doesn’t say who pegged out first: "
        + "Fleece v Crown, 3 Nov 2026.",
    )
  tab.click("Dismiss")
  expect notices(tab) == []
  choose(tab, "Download as CSV")
  reader = open_tab("/", browser: "reader")
  open_file(reader, tab.downloads()[0].text())
  expect reader.texts(css(".player > b")) == ["31", "26"] and notices(reader) == []
}

test "the notice counts all such games, and names the first five" {
  (days, ending) = each(([1, 2, 3, 4, 5][..], "."), ([1, 2, 3, 4, 5, 6, 7][..], "; and 2 more."))
  tab = open_tab("/")
  open_file(tab, old_backup(days))
  named = [1, 2, 3, 4, 5].map(number => "Fleece v Crown, {number} Nov 2026").join("; ")
  expect tab.has_text(css(".toasts"), "{days.size} games were given to the non-dealer")
  expect tab.has_text(css(".toasts"), "first: {named}{ending}")
}

// Ann beat Bob in the first game of five. Each extra heading has a cell of its own.
fn one_game(season: Str, home_player: Str, match_games: Str, extra: [Str] = []) -> Text {
  "league,{season},date,home,away,target,first_dealer,deal,non_dealer_play,dealer_play,"
    + "non_dealer_hand,dealer_hand,crib,pegged_first,{home_player},away_player,{match_games}"
    + extra.map(heading => ",{heading}").join("")
    + "\nL,Winter,2026-11-03,Fleece,Crown,31,home,1,2,3,4,20,8,,Ann,Bob,5{",3".repeat(extra.size)}"
}

// Each is without the × that dismisses it.
fn warnings(tab: BrowserTab) -> List<Text> {
  tab.texts(css(".toasts [data-kind=warning]")).map(text => text.replace(" ×", ""))
}

test "a heading may have capitals, or spaces for underscores, and a download has neither" {
  tab = open_tab("/")
  open_file(tab, one_game(each("season", "Season"), "Home Player", "MATCH_GAMES"))
  expect tab.has_text(css(".toasts"), "Opened 1 game.") and warnings(tab) == []
  expect rows(tab, ".team-table")[0] == "Fleece 0 0 0 0 1 0 0"
  expect rows(tab, ".player-table")[0] == "Ann Fleece 1 0 +17.4 31 20.0 20"
  choose(tab, "Download as CSV")
  expect tab.downloads()[0].text().replace("\u{feff}", "").lines()
    == one_game("season", "home_player", "match_games").lines()
}

test "a byte order mark, capitals, CR LF and empty lines bring no notice" {
  lines = [
    "LEAGUE,SEASON,DATE,HOME,AWAY,TARGET,FIRST_DEALER,DEAL,NON_DEALER_PLAY,DEALER_PLAY,"
      + "NON_DEALER_HAND,DEALER_HAND,CRIB,PEGGED_FIRST,HOME_PLAYER,AWAY_PLAYER,MATCH_GAMES",
    "L,Winter,2026-11-03,Fleece,Crown,31,home,1,2,3,4,20,8,,Ann,Bob,",
    "",
    "L,Winter,2026-11-03,Fleece,Crown,31,home,1,7,1,24,,,,Ann,Bob,",
    "",
  ]
  tab = open_tab("/")
  tab.resize(1300, 1000)
  open_file(tab, "\u{feff}{lines.join("\r\n")}\r\n")
  expect tab.texts(css(".toasts [data-kind]")) == ["Opened 2 games. ×"]
  expect rows(tab, ".team-table") == ["Crown 1 0 1 0 1 1 1", "Fleece 1 0 1 0 1 1 1"]
}

test "a column that isn't read is named until the notice is dismissed, unless it has no heading" {
  tab = open_tab("/")
  open_file(tab, one_game("season", "home_plyer", "match_games", extra: ["notes", ""]))
  expect tab.texts(css(".player-table td:first-child")) == ["Bob"]
  wait(1m)
  expect warnings(tab) == ["2 columns of the file were ignored: “home_plyer”, “notes”."]
  tab.click("Dismiss")
  expect warnings(tab) == []
}

test "a file that has a column twice changes nothing" {
  tab = open_small_league()
  before = tab.stored(:local, "league")
  open_file(tab, one_game("season", "home_player", "match_games", extra: ["Match games"]))
  expect tab.texts(css("dialog [role=alert]"))
    == ["That file has one column twice, as “match_games” and “Match games”."]
  expect tab.is_visible("Test League") and tab.stored(:local, "league") == before
}

test "on a phone, a notice of long and many headings names them all, and can be dismissed" {
  tab = open_tab("/")
  tab.resize(375, 667)
  extra = List.filled_by(150, number => "{"note_".repeat(number % 20)}{number}")
  open_file(tab, one_game("season", "home_player", "match_games", extra: extra.map(it => it[..])))
  wait(1m)
  [notice] = warnings(tab) else panic("there's one notice")
  expect extra.all(heading => notice.contains("“{heading}”"))
  expect not tab.overflows_horizontally(css(".toasts [data-kind]"))
  expect tab.bounding_box(css(".toasts")).y > 0.0
  tab.click("Dismiss")
  expect warnings(tab) == []
}
