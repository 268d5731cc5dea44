import test_tabs { BrowserTab, css, wait }
import ./examples { away_win, home_win, league_of, match_night, two_nights, unfinished }
import ./league { League }
import ./pages { caption, go, open_league, rows, set_match_games }

with test_tabs

fn open_match(league: League) -> BrowserTab {
  tab = open_league(league)
  go(tab, "Match")
  tab
}

fn told(tab: BrowserTab) -> Text { tab.texts(css(".report")).join("") }

fn change(tab: BrowserTab) -> Text { tab.texts(css(".match .net > *")).join(" ") }

test "a won match gives its result, its games, its swings and where it turned" {
  tab = open_match(match_night())
  expect caption(tab)
    == ["Fleece 2–1 Crown", "3 Nov 2026 · Winter · Fleece’s chance of winning the match"]
  expect told(tab)
    == "Fleece won 2–1 from 30.1%. It turned on Ann’s hand of 20 in game 3, a swing of 33.9 to Fleece."
  expect rows(tab, ".games")
    == ["1 Ann Dave 1–31 30.1% −27.2", "2 Dave Bob 31–6 54.9% +24.8", "3 Ann Bob 31–6 100.0% +45.1"]
  expect change(tab) == "+42.7 for Fleece, whose match chance went from 57.3% to 100.0%"
  expect tab.texts(css(".match .bars b")) == ["−8.6", "+47.3", "+4.0"]
}

test "following the losers turns the match's figures over, and not its result" {
  tab = open_match(match_night())
  tab.type("Follow", "Crown")
  expect change(tab) == "−42.7 for Crown, whose match chance went from 42.7% to 0.0%"
  expect rows(tab, ".games")[0] == "1 Ann Dave 1–31 69.9% +27.2"
  expect tab.texts(css(".match .bars b")) == ["+8.6", "−47.3", "−4.0"]
  expect told(tab).starts_with("Fleece won 2–1 from 30.1%.")
}

test "a game after the win has no match swing, though the cursors still total its own" {
  tab = open_match(league_of([home_win(), home_win(), away_win()], match_games: 3))
  expect rows(tab, ".games")
    == ["1 – – 31–6 79.7% +22.4", "2 – – 31–6 100.0% +20.3", "3 – – 1–31 100.0% 0.0"]
  expect told(tab).starts_with("Fleece won 2–1 ")
    and told(tab).ends_with("Fleece’s hand of 20 in game 1, a swing of 16.8 to Fleece.")
  for _ in 0..20 { tab.press_in("Cursor A", "right") }
  expect tab.texts(css(".totals .net strong")) == ["−54.9"]
  go(tab, "Zoom to game 3")
  expect caption(tab)[0] == "Fleece v Crown, game 3 of 3"
}

test "a change in the games in a match decides it, and Undo opens it again for good" {
  tab = open_match(league_of([home_win(), home_win()], match_games: 5))
  open = "The match is open at 2–0, with 3 games to finish."
  expect told(tab) == open and change(tab).ends_with("to 87.5%")
  set_match_games(tab, "3")
  expect told(tab).starts_with("Fleece won 2–0 ") and change(tab).ends_with("to 100.0%")
  tab.click("Undo")
  tab.reload()
  go(tab, "Match")
  expect told(tab) == open and caption(tab)[0] == "Fleece 2–0 Crown (open)"
}

test "a drawn match has no turning point" {
  drawn = open_match(league_of([home_win(), away_win()]))
  expect told(drawn) == "The match was drawn 1–1." and change(drawn).ends_with("52.8% to 50.0%")
}

test "an unfinished game leaves level sides’ match open" {
  open = open_match(league_of([home_win(), away_win(), unfinished()]))
  expect told(open) == "The match is open at 1–1, with 1 game to finish."
  expect rows(open, ".games")[2].starts_with("3 – – 3–6 (unfinished) 63.2%")
}

fn titles(tab: BrowserTab) -> List<Text> {
  while not tab.is_disabled("Earlier") { go(tab, "Earlier") }
  var seen: List<Text> = [caption(tab)[0]]
  while not tab.is_disabled("Later") {
    go(tab, "Later")
    seen.push(caption(tab)[0])
  }

  seen
}

test "the steps go from match to match, and an away win is told from the winners' side" {
  tab = open_match(two_nights())
  expect titles(tab)
    == ["Fleece 2–0 Crown", "Swan 1–1 Bull", "Crown 1–0 Fleece (open)", "Bull 0–2 Crown"]
  expect told(tab).starts_with("Crown won 2–0 from ")
}

test "sixteen games that an older page saved are two matches" {
  tab = open_league(league_of([]))
  games = List.filled(16, old_home_win).join(",")
  tab.store(:local, "league", `{"league":{"name":"Old","games":[` + games + `]},"revision":9}`)
  wait(100ms)
  go(tab, "Match")
  expect titles(tab) == ["Fleece 15–0 Crown", "Fleece 1–0 Crown"]
}

const old_home_win = `{"season":"Winter","date":"2026-11-03","home":"Fleece","away":"Crown",`
  + `"target":31,"first_dealer":"home","deals":[{"pone_play":2,"dealer_play":3,"pone_hand":4,`
  + `"dealer_hand":20,"crib":8,"dealer_pegged_first":false}]}`
