// What the page tests share.
import json
import test_tabs { BrowserTab, css, open_blank_tab, wait }
import ./examples { small_league }
import ./league { League }

pub fn open_league(league: League) -> BrowserTab {
  tab = open_blank_tab()
  tab.resize(1300, 1000)
  tab.store(:local, "league", "\{\"league\":{json.encode(league)}}")
  tab.visit("/")
  wait(100ms)
  tab
}

// Its games run from 0 to 8, from 13 to 23 and from 28 to 38, on an axis that's 43 long. Their
// chances for the home side were worked out by a separate program, and model.tests agrees. In
// tenths of a percent:
//
//     Fleece v Crown     567 559 544 363 266 202 314 270 1000
//     Woolpack v Crown   433 409 456 294 123 150 206 138 282 373 547
//     Crown v Fleece     567 621 639 784 846 925 882 851 655 292 0
pub fn open_small_league() -> BrowserTab { open_league(small_league()) }

pub fn caption(tab: BrowserTab) -> List<Text> { tab.texts(css(".table-top hgroup > *")) }

// Where a position is drawn, while the frame runs from `from` to `to`.
pub fn x_of(tab: BrowserTab, position: F64, from: F64, to: F64) -> F64 {
  width = tab.bounding_box(css("#chart")).width
  44.0 + (width - 88.0) * (position - from) / (to - from)
}

// Presses a button, and waits for the picture to glide to its place.
pub fn go(tab: BrowserTab, label: Str) {
  tab.click(label)
  wait(600ms)
}

// Sets it for the latest season in view.
pub fn set_match_games(tab: BrowserTab, typed: Str) {
  tab.click("League file")
  tab.click("Games in a match…")
  tab.type("Games in a match", typed)
  tab.click("Save")
}

// A table's rows, each as its cells with spaces between.
pub fn rows(tab: BrowserTab, selector: Str) -> List<Text> {
  columns = tab.count(css("{selector} thead th"))
  tab.texts(css("{selector} tbody td")).chunks(columns).map(row => row.join(" "))
}
