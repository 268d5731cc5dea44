import test_tabs { BrowserTab, css }
import ./examples { deal, game_of }
import ./game { Deal }
import ./league { League }
import ./pages { caption, cells, go, open_league, open_small_league }

with test_tabs

fn results(tab: BrowserTab) -> List<Text> { cells(tab, ".results").map(row => row.join(" | ")) }

test "the comebacks are ranked, and each opens its game" {
  tab = open_small_league()
  expect tab.texts(css(".comebacks .odds b")) == ["7.5%", "20.2%"]
  expect tab.texts(css(".comebacks .who")) == ["Fleece beat Crown", "Fleece beat Crown"]
  expect tab.texts(css(".comebacks .how")) == [
    "5 Jan 2027 · turned on Fleece’s hand of 16",
    "3 Nov 2026 · turned on Fleece’s hand of 16 (12 needed)",
  ]

  // The away side won the first, so its line climbs from 34.5% to 70.8% where it turned.
  expect tab.attribute(css(".comebacks li:first-child .turn"), "d") == "M189.6 43.3L212.8 21.5"
  tab.click(css(".comebacks li:last-child button"))
  expect caption(tab)[0] == "Fleece v Crown"
  expect tab.texts(css(".comebacks .odds b")) == ["20.2%"]
}

test "while one season is in view, or any part of it, the comebacks are all of that season's" {
  tab = open_small_league()
  expect tab.is_visible("In every season")
  go(tab, "Season")
  expect tab.texts(css(".comebacks .odds b")) == ["7.5%"] and tab.is_visible("In Spring")
  go(tab, "Earlier")
  expect tab.texts(css(".comebacks .odds b")) == ["20.2%"] and tab.is_visible("In Winter")
  tab.type("Night", "10 Nov 2026")
  expect tab.texts(css(".comebacks .odds b")) == ["20.2%"]
  go(tab, "League")
  expect tab.texts(css(".comebacks .odds b")) == ["7.5%", "20.2%"]
}

test "a team with no finished game has no comebacks" {
  tab = open_small_league()
  tab.type("Follow", "Woolpack")
  expect tab.is_visible("No game has been finished yet.")
}

test "every game is listed, latest first, and opens from its date" {
  tab = open_small_league()
  tab.click("Every game")
  expect results(tab) == [
    "5 Jan 2027 | Spring | Crown | Fleece | 26–31 | 7.5% | Fleece’s hand of 16",
    "10 Nov 2026 | Winter | Woolpack | Crown | 24–24 |  | Not finished",
    "3 Nov 2026 | Winter | Fleece | Crown | 31–19 | 20.2% | Fleece’s hand of 16 (12 needed)",
  ]
  go(tab, "Zoom to Woolpack v Crown, 10 Nov 2026")
  expect caption(tab)[0] == "Woolpack v Crown"
}

test "a followed team's results still have the home side's score first" {
  tab = open_small_league()
  tab.type("Follow", "Fleece")
  tab.click("Every game")
  expect tab.texts(css(".results tbody td:nth-child(5)")) == ["26–31", "31–19"]
}

test "the records that the chances come from leave out each winning count and all after it" {
  tab = open_small_league()
  tab.click("The odds")
  expect tab.texts(css(".records figcaption small")) == [
    "1.2 on average, from 6 counts",
    "3.3 on average, from 6 counts",
    "4.0 on average, from 5 counts",
    "12.8 on average, from 5 counts",
    "6.0 on average, from 4 counts",
  ]

  // There were two cribs of 4 and two of 8, and no others.
  heights =
    tab.bounding_boxes(css(".records .kind-crib i")).map(bar => bar.height).filter(it => it > 0.0)
  expect heights.size == 2 and heights[0] == heights[1]
  expect tab.attribute(css(".records .kind-crib span:nth-child(5)"), "data-tip")
    == "4 scored 2 times"
}

fn record_rows(tab: BrowserTab) -> List<List<Text>> {
  tab.press_in("The records in figures", "enter")
  cells(tab, ".figures")
}

test "the keyboard can find out how often each score was made" {
  tab = open_league(League { name: "One", games: [game_of([deal([2, 3, 2, 8, 8]), deal([2])])] })
  tab.click("The odds")
  expect record_rows(tab).map(row => row.join(" ")) == ["2 2 0 1 0 0", "3 0 1 0 0 0", "8 0 0 0 1 1"]
}

test "whatever a tip tells only a mouse is in the table of records" {
  set_time_limit(120s)
  tab = open_small_league()
  for list in ["Great comebacks", "Every game", "The odds"] {
    tab.click(list)
    expect tab.count(css("[data-tip]:not(button)")) == tab.count(css(".histogram [data-tip]"))
  }

  rows = record_rows(tab)
  for column in 1..=5 {
    bars = ".records figure:nth-child({column}) [data-tip]"
    for points in 0..tab.count(css(bars)) {
      times = rows.first_where(row => row[0] == "{points}").map(row => copy row[column]) else "0"
      tip = try tab.attribute(css("{bars}:nth-child({points + 1})"), "data-tip")
      expect tip.starts_with("{points} scored {times} time")
    }
  }
}

test "games to 121 and to 61 share the records, and each ends at its own target" {
  deals: List<Deal> = [deal([2, 3, 12, 24, 24]), deal([4, 5, 14, 8, 20])]
  games = [game_of(deals, target: 121), game_of(deals, target: 61)]
  tab = open_league(League { name: "Mixed", games })
  tab.click("Every game")
  expect tab.texts(css(".results tbody td:nth-child(5)")).sorted() == ["61–19", "69–47"]
  tab.click("The odds")
  expect tab.texts(css(".records figcaption small"))[2..] == [
    "12.7 on average, from 3 counts",
    "18.7 on average, from 3 counts",
    "22.7 on average, from 3 counts",
  ]
}
