// Saving the league. The helpers come first, and then the tests by subject.
import json
import test_tabs { BrowserTab, css, open_tab, wait }
import ./examples { away_win, close_game, comeback_game, home_win, small_league, unfinished_game }
import ./league_file
import ./saved { revision_of }
import ./pages {
  choose, go, open_file, open_league, open_saved, open_small_league, rename_to, set_match_games,
}

with test_tabs

fn stored(tab: BrowserTab) -> League? {
  (try json.try_decode<Saved>(try tab.stored(:local, "league"))).league
}

fn filed(tab: BrowserTab) -> League? {
  (try json.try_decode<Saved>((try tab.stored_file("league")).text())).league
}

fn warns_of_move(tab: BrowserTab) -> Bool {
  tab.screen().contains("couldn’t be moved to safer storage")
}

// An older page gave its text no revision number, and kept no file.
fn as_older_page_saved(league: League) -> Text { "\{\"league\":{json.encode(league)}}" }

// One bad count makes the whole league unreadable, though all its games are still in the text.
fn damaged_league() -> Text {
  json.encode(Saved { league: small_league() }).replace(`"crib":20`, `"crib":61`)
}

fn save_elsewhere(tab: BrowserTab, league: League, is_heard: Bool = true) {
  revision = revision_of(tab.stored(:local, "league")) + 1
  tab.store(:local, "league", json.encode(Saved { league, revision }), is_heard: is_heard)
}

// Another tab saves while this one is asleep, so this one isn't told.
fn save_unheard(tab: BrowserTab, league: League) { save_elsewhere(tab, league, is_heard: false) }

// A browser that's killed may go back to any text that it held in the last minute.
fn crash(tab: BrowserTab, on_disk: Text?) {
  tab.store(:local, "league", on_disk, is_heard: false)
  tab.reload()
  wait(100ms)
}

// The game that the page opens on, with its first crib corrected.
fn corrected() -> Game {
  var game = comeback_game()
  game.deals[0].crib = 2
  game
}

fn correct_crib(tab: BrowserTab) {
  tab.click("Edit scores")
  tab.type("Deal 1, crib", "2")
  tab.click("Save game")
}

// Every way that the page has of writing to the store.
type Change = correct | delete | rename | match_games | start | open | sample | undo | redo

// Goes as far as any question, and leaves that unanswered.
fn attempt(tab: BrowserTab, change: Change) {
  match change {
    :correct => correct_crib(tab)
    :delete => {
      tab.click("Edit scores")
      tab.click("Delete game")
    }
    :rename => rename_to(tab, "Renamed")
    :match_games => set_match_games(tab, "3")
    :start => {
      choose(tab, "Start a new league…")
      tab.type("League’s name", "Started")
      tab.click("Start")
    }
    :open => open_file(tab, league_file.write(League { name: "Opened", games: [close_game()] }))
    :sample => choose(tab, "Show the sample league")
    :undo => tab.click("Undo")
    :redo => tab.click("Redo")
  }

  wait(100ms)
}

// Leaves a step to undo and another to redo.
fn make_history(tab: BrowserTab) {
  rename_to(tab, "First")
  rename_to(tab, "Second")
  tab.click("Undo")
}

// --- Undo and Redo ---

test "each change is undone and redone in turn" {
  tab = open_small_league()
  var versions: List<League> = [small_league()]
  correct_crib(tab)
  versions.push(League {
    name: "Test League",
    games: [close_game(), unfinished_game(), corrected()],
  })

  tab.click("Edit scores")
  tab.click("Delete game")
  versions.push(League { name: "Test League", games: [close_game(), unfinished_game()] })
  rename_to(tab, "Ours")
  versions.push(League { name: "Ours", games: [close_game(), unfinished_game()] })
  for step in reverse 1..versions.size {
    expect stored(tab) == versions[step]
    tab.click("Undo")
  }

  expect tab.is_disabled("Undo")
  for step in 0..versions.size - 1 {
    expect stored(tab) == versions[step]
    tab.click("Redo")
  }

  expect stored(tab) == versions.last() and tab.is_disabled("Redo")
}

test "Undo goes back thirty changes" {
  set_time_limit(120s)
  tab = open_league(League { name: "0" })
  for number in 1..=31 { rename_to(tab, "{number}") }
  for _ in 0..30 { tab.click("Undo") }
  expect stored(tab) == League { name: "1" } and tab.is_disabled("Undo")
}

test "the cursors are let go when Undo, Redo or another tab changes the games under them" {
  tab = open_small_league()
  correct_crib(tab)
  for change in ["Undo", "Redo", "another tab"] {
    tab.press_in("Cursor A", "right")
    expect tab.is_visible("Reset cursors")
    if change == "another tab" { save_elsewhere(tab, small_league()) } else { tab.click(change) }

    expect not tab.is_visible("Reset cursors")
  }
}

// --- Games that are alike ---

test "of two games that are alike, the one that's open is corrected or deleted" {
  tab = open_league(League { name: "Twins", games: [home_win(), away_win(), home_win()] })
  go(tab, "Game")
  while not tab.is_disabled("Later") { go(tab, "Later") }
  tab.type("Follow", "Crown")
  tab.click("Edit scores")
  tab.click("Save game")
  expect tab.is_disabled("Later")
  correct_crib(tab)
  mended = Game { ..home_win(), deals: [examples.deal([2, 3, 4, 20, 2])] }
  expect (try stored(tab)).games == [home_win(), away_win(), mended]
  tab.click("Edit scores")
  tab.type("Deal 1, crib", "8")
  tab.click("Save game")
  attempt(tab, :delete)
  expect (try stored(tab)).games == [home_win(), away_win()]
}

// --- Another tab's changes ---

test "a correction keeps a change that this tab hadn't heard of, and so does its Undo" {
  tab = open_small_league()
  theirs = League { name: "Theirs", games: [comeback_game(), close_game()] }
  save_unheard(tab, theirs)
  correct_crib(tab)
  expect stored(tab) == League { name: "Theirs", games: [corrected(), close_game()] }
  tab.click("Undo")
  expect stored(tab) == theirs
}

test "Undo and Redo never erase a change that this tab hadn't heard of" {
  button = each("Undo", "Redo")
  tab = open_small_league()
  correct_crib(tab)
  if button == "Redo" { tab.click("Undo") }
  theirs = League { name: "Theirs", games: [close_game()] }
  save_unheard(tab, theirs)
  tab.click(button)
  wait(100ms)
  expect stored(tab) == theirs and tab.is_visible("Theirs") and not tab.is_visible(button)
}

test "a team takes its spelling from a game that this tab hadn't heard of" {
  tab = open_small_league()
  theirs = Game { ..close_game(), home: "Red Lion" }
  save_unheard(tab, League { name: "Theirs", games: [theirs, comeback_game()] })
  tab.click("Edit scores")
  tab.type("Home side", "red lion")
  tab.press("tab")
  tab.click("Save game")
  expect (try stored(tab)).games == [theirs, Game { ..comeback_game(), home: "Red Lion" }]
}

test "a download has the games that this tab hadn't heard of" {
  tab = open_league(League { name: "Test League", games: [close_game()] })
  save_unheard(tab, small_league())
  choose(tab, "Download as CSV")
  expect league_file.read(tab.downloads()[0].text()).league == small_league()
}

// --- Replacing a league ---

test "even a league of one game isn't replaced without asking, and Undo brings it back" {
  small = League { name: "Small", games: [close_game()] }
  tab = open_league(small)
  choose(tab, "Start a new league…")
  tab.type("League’s name", "Ours")
  tab.click("Start")
  expect stored(tab) == small
  tab.click("Replace it")
  expect stored(tab) == League { name: "Ours" }
  tab.click("Undo")
  expect stored(tab) == small
}

test "a tab that still shows the sample asks before it replaces a league that it hadn't heard of" {
  tab = open_tab("/")
  save_unheard(tab, small_league())
  tab.click("Start your own league")
  tab.type("League’s name", "Ours")
  tab.click("Start")
  expect tab.is_visible("Replace Test League?")
  expect stored(tab) == small_league()
}

test "a yes to replacing one league doesn't replace another" {
  tab = open_league(League { name: "Scratch", games: [close_game()] })
  attempt(tab, :sample)
  save_elsewhere(tab, small_league())
  expect tab.is_visible("Replace Scratch?")
  tab.click("Replace it")
  expect stored(tab) == small_league()
}

test "the question is asked again if the league has changed in any way while it was open" {
  set_time_limit(120s)
  tab = open_small_league()
  attempt(tab, each(Change.start, Change.open, Change.sample))
  var theirs = small_league()
  for their_change in [Change.correct, Change.delete, Change.rename] {
    match their_change {
      :correct => theirs.games[2] = corrected()
      :delete => theirs.games.truncate(2)
      else => theirs.name = "Theirs"
    }

    save_unheard(tab, theirs)
    tab.click("Replace it")
    wait(1s)
    expect stored(tab) == theirs and tab.is_visible("Replace {theirs.name}?")
  }

  tab.click("Replace it")
  expect stored(tab) != theirs and tab.count(css("dialog")) == 0
}

// --- A full store ---

test "a correction that the store had no room for is reported, and saved with the next change" {
  tab = open_small_league()
  tab.set_storage_full(true)
  correct_crib(tab)
  expect tab.screen().contains("couldn't be saved") and stored(tab) == small_league()
  tab.set_storage_full(false)
  rename_to(tab, "Ours")
  expect stored(tab)
    == League { name: "Ours", games: [close_game(), unfinished_game(), corrected()] }
}

test "a full store doesn't say that the game was deleted" {
  is_full = each(false, true)
  tab = open_small_league()
  tab.set_storage_full(is_full)
  tab.click("Edit scores")
  tab.click("Delete game")
  expect tab.screen().contains("Deleted Crown v Fleece") == not is_full
}

test "the browser asks before a reload loses a correction that wasn't saved" {
  tab = open_small_league()
  tab.set_storage_full(true)
  correct_crib(tab)
  tab.reload()
  expect tab.browser_messages() == ["Leave site?"]
}

test "the page warns, and asks before it's left, just when a change isn't in the store" {
  set_time_limit(120s)
  (change, is_full) = (each(Change.all), each(false, true))
  tab = open_small_league()
  tab.set_storage_full(not is_full)
  make_history(tab)
  tab.set_storage_full(is_full)
  attempt(tab, change)
  if change is :start | :open | :sample { tab.click("Replace it") }
  expect tab.screen().contains("will be lost when this page is closed") == is_full
  tab.reload()
  expect tab.browser_messages().has("Leave site?") == is_full
}

test "a download has a correction that couldn't be saved, as the warning promises" {
  tab = open_small_league()
  tab.set_storage_full(true)
  correct_crib(tab)
  choose(tab, "Download as CSV")
  expect league_file.read(tab.downloads()[0].text()).league.games
    == [close_game(), unfinished_game(), corrected()]
}

test "undoing a save that failed doesn't erase what another tab has saved since" {
  tab = open_small_league()
  tab.set_storage_full(true)
  correct_crib(tab)
  tab.set_storage_full(false)
  theirs = League { name: "Theirs", games: [close_game()] }
  save_elsewhere(tab, theirs)
  tab.click("Undo")
  expect stored(tab) == theirs
}

test "after a failed save, no change erases a game that this tab has never shown" {
  set_time_limit(120s)
  change = each(Change.all)
  tab = open_small_league()
  tab.set_storage_full(true)
  make_history(tab)
  tab.set_storage_full(false)
  theirs = Game { ..close_game(), home: "Red Lion" }
  save_unheard(tab, League { ..small_league(), games: small_league().games + [theirs] })
  attempt(tab, change)
  if change is :start | :open | :sample { tab.click("Replace it") }
  expect (try stored(tab)).games.has(theirs)
}

// --- A league that can't be read ---

test "a saved league with a count, a target or a date that can't be isn't read" {
  text = json.encode(Saved { league: small_league() })
  (good, bad) =
    each((`"crib":4`, `"crib":61`), (`"target":31`, `"target":0`), ("2026-11-03", "2026-02-30"))
  expect json.try_decode<Saved>(text) is not none and text.contains(good)
  expect json.try_decode<Saved>(text.replace(good, bad)) is none
}

test "nor is one whose matches are too long" {
  text = json.encode(Saved { league: examples.match_night() })
  expect json.try_decode<Saved>(text) is not none
  expect json.try_decode<Saved>(text.replace(`"Winter":3`, `"Winter":16`)) is none
}

test "a saved league that can't be read isn't replaced without asking" {
  tab = open_tab("/")
  tab.store(:local, "league", damaged_league())
  attempt(tab, :start)
  expect tab.stored(:local, "league") == damaged_league()
}

test "any change writes over a league that can't be read after a yes, and only then" {
  set_time_limit(120s)
  change = each(Change.all.filter(it => it is not :sample | :undo | :redo))
  tab = open_tab("/")
  tab.store(:local, "league", damaged_league(), is_heard: false)
  attempt(tab, change)
  expect tab.stored(:local, "league") == damaged_league()
  expect tab.is_visible("Replace the league that can’t be read?")
  is_agreed = each(false, true)
  if is_agreed { tab.click("Replace it") } else { tab.press("escape") }
  expect (tab.stored(:local, "league") != damaged_league()) == is_agreed
}

test "showing the sample leaves a league that can't be read alone, with its warning" {
  tab = open_tab("/")
  tab.store(:local, "league", damaged_league(), is_heard: false)
  attempt(tab, :sample)
  expect tab.stored(:local, "league") == damaged_league() and tab.count(css("dialog")) == 0
  expect tab.has_text(css(".alert"), "can’t be read")
}

// --- A crash ---

test "every change outlasts a crash, however far back the browser's text goes" {
  set_time_limit(120s)
  change = each(Change.all)
  tab = open_small_league()
  make_history(tab)
  earlier: List<Text?> = [
    tab.stored(:local, "league"),
    json.encode(Saved { league: small_league() }),
    damaged_league(),
    none,
  ]

  before = stored(tab)
  attempt(tab, change)
  if change is :start | :open | :sample { tab.click("Replace it") }
  wait(100ms)
  after = stored(tab)
  expect after != before
  for text in earlier {
    crash(tab, text)
    expect stored(tab) == after and tab.is_visible(after?.name else sample_league.name)
  }
}

test "two tabs that take turns lose nothing to a crash, and each can undo its own change" {
  first = open_small_league()
  second = open_tab("/")
  correct_crib(first)
  rename_to(second, "Ours")
  rename_to(first, "Mistake")
  wait(100ms)
  first.click("Undo")
  wait(100ms)
  second.close()
  crash(first, none)
  expect stored(first)
    == League { name: "Ours", games: [close_game(), unfinished_game(), corrected()] }
}

// --- What an older page saved ---

test "the old page's league is moved by itself, and an earlier one doesn't come back" {
  tab = open_saved(as_older_page_saved(small_league()))
  expect filed(tab) == small_league() and not warns_of_move(tab)
  crash(tab, json.encode(Saved { league: League { name: "Earlier" } }))
  expect stored(tab) == small_league() and tab.is_visible("Test League")
}

test "the old copy doesn't come back while the page is open, whether or not it's heard" {
  tab = open_saved(as_older_page_saved(small_league()))
  correct_crib(tab)
  wait(100ms)
  old_copy = json.encode(Saved { league: small_league() })
  tab.store(:local, "league", old_copy, is_heard: each(true, false))
  rename_to(tab, "Ours")
  wait(100ms)
  expect filed(tab)
    == League { name: "Ours", games: [close_game(), unfinished_game(), corrected()] }
}

test "a league that can't be moved is kept, with a warning, and moves with the next change" {
  text = json.encode(Saved { league: small_league() })
  tab = open_saved(text, is_full: true)
  expect warns_of_move(tab)
    and tab.is_visible("Test League")
    and tab.stored(:local, "league") == text
  if each(false, true) { rename_to(tab, "Unsaved") }
  tab.set_storage_full(false)
  rename_to(tab, "Ours")
  wait(100ms)
  expect filed(tab) == League { ..small_league(), name: "Ours" } and not warns_of_move(tab)
}

test "an old league that can't be read is left alone, and a yes to replacing it outlasts a crash" {
  tab = open_saved(damaged_league())
  expect tab.stored(:local, "league") == damaged_league() and tab.stored_file("league") is none
  attempt(tab, :start)
  tab.click("Replace it")
  wait(100ms)
  crash(tab, damaged_league())
  expect tab.is_visible("Started") and tab.count(css(".alert")) == 0
  expect (try tab.stored_file("league.unread")).text() == damaged_league()
}

test "a game that an older version of the page adds to the newest league is kept" {
  tab = open_saved(as_older_page_saved(small_league()))
  theirs = League { ..small_league(), games: small_league().games + [close_game()] }
  tab.store(:local, "league.replaced", tab.stored(:local, "league"))
  tab.store(:local, "league", as_older_page_saved(theirs))
  wait(100ms)
  expect filed(tab) == theirs
  crash(tab, json.encode(Saved { league: small_league() }))
  expect stored(tab) == theirs
}
