// What the page tests share.
import json
import test_tabs { BrowserTab, css, open_blank_tab, wait }
import ./examples { small_league }
import ./league { League }
import ./paths { shapes_in }
import ./saved { Saved }

pub const picture = css("#chart > svg")

// Opens the page in a browser that has this text where the league is saved.
pub fn open_saved(text: Str, is_full: Bool = false) -> BrowserTab {
  tab = open_blank_tab()
  tab.resize(1300, 1000)
  tab.store(:local, "league", text)
  tab.set_storage_full(is_full)
  tab.visit("/")
  wait(100ms)
  tab
}

// The league is as today's page saves it. books.tests has the tests of what an older page saved.
pub fn open_league(league: League) -> BrowserTab {
  open_saved(json.encode(Saved { league, revision: 1 }))
}

// Its games run from 0 to 8, from 13 to 23 and from 28 to 38, on an axis that's 43 long. Their
// chances for the home side were worked out by a separate program, and model.tests agrees. In
// tenths of a percent:
//
//     Fleece v Crown     567 559 544 363 266 202 314 270 1000
//     Woolpack v Crown   433 409 456 294 123 150 206 138 282 373 547
//     Crown v Fleece     567 621 639 784 846 925 882 851 655 292 0
pub fn open_small_league() -> BrowserTab { open_league(small_league()) }

// Presses a button, and waits for the picture to glide to its place.
pub fn go(tab: BrowserTab, label: Str) {
  tab.click(label)
  wait(600ms)
}

// Clicks wherever the pointer is, and waits for any glide.
pub fn click_here(tab: BrowserTab) {
  tab.pointer_down()
  tab.pointer_up()
  wait(600ms)
}

pub fn click_trace(tab: BrowserTab, x: F64, y: F64 = 200.0) {
  tab.point_at(picture, x, y)
  click_here(tab)
}

// Where a position is drawn, while the frame runs from `from` to `to`.
pub fn x_of(tab: BrowserTab, position: F64, from: F64, to: F64) -> F64 {
  width = tab.bounding_box(css("#chart")).width
  44.0 + (width - 88.0) * (position - from) / (to - from)
}

pub fn choose(tab: BrowserTab, item: Str) {
  tab.click("League file")
  tab.click(item)
}

pub fn rename_to(tab: BrowserTab, name: Str) {
  choose(tab, "Rename the league…")
  tab.type("League’s name", name)
  tab.click("Rename")
}

// Sets it for the latest season in view.
pub fn set_match_games(tab: BrowserTab, typed: Str) {
  choose(tab, "Games in a match…")
  tab.type("Games in a match", typed)
  tab.click("Save")
}

// The dialog that takes a file has to be open.
pub fn drop_file(tab: BrowserTab, name: Str, contents: [u8]) {
  tab.add_file(name, "text/csv", contents)
  tab.drop_files(css(".drop-zone"), [name])
  wait(100ms)
}

pub fn open_file(tab: BrowserTab, text: Str) {
  choose(tab, "Open a CSV file…")
  drop_file(tab, "league.csv", text)
}

// The level that's chosen, such as "Game".
pub fn level(tab: BrowserTab) -> Text {
  tab.texts(css("[aria-label=Zoom] [aria-pressed=true]")).join("")
}

pub fn caption(tab: BrowserTab) -> List<Text> { tab.texts(css(".table-top hgroup > *")) }

// The teams that can be followed.
pub fn teams(tab: BrowserTab) -> List<Text> { tab.texts(css(".follow option"))[1..] }

// The names, scores and chances over the board.
pub fn players(tab: BrowserTab) -> Text { tab.texts(css(".player > :not(i)")).join(" ") }

pub fn path(tab: BrowserTab, selector: Str) -> Text { tab.attribute(css(selector), "d") else "" }

pub fn shapes(tab: BrowserTab, selector: Str) -> Int { shapes_in(path(tab, selector)) }

// A table's rows, each as its cells.
pub fn cells(tab: BrowserTab, selector: Str) -> List<List<Text>> {
  columns = tab.count(css("{selector} thead th"))
  tab.texts(css("{selector} tbody td")).chunks(columns).map(row => copy row)
}

// A table's rows, each as its cells with spaces between.
pub fn rows(tab: BrowserTab, selector: Str) -> List<Text> {
  cells(tab, selector).map(row => row.join(" "))
}
