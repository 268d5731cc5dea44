import test_tabs { BrowserTab, css }
import ./examples { long_season, trace_of }
import ./pages { go, open_league, x_of }

with test_tabs

// A night is 183 steps long, and its matches begin at 0, 46, 88 and 138.
const length = 14.0 * 183.0

fn lines(tab: BrowserTab) -> Int {
  (tab.attribute(css("#chart .line"), "d") else "").bytes.count(c => c == 'M')
}

test "a season of 280 games is drawn as its matches, with each night's date" {
  tab = open_league(long_season(14))
  expect lines(tab) == 56 and tab.count(css("circle.turn")) == 42
  dates = tab.texts(css("text.date"))
  expect dates.size == 14 and dates[..2] == ["3 Nov", "10 Nov"] and dates[13] == "2 Feb"
  least = try trace_of(long_season(14)).matches.filter_map(it => it.verdict?.lowest).min()
  expect tab.texts(css(".flag text")) == ["Bull won the match from {words.percent(least)}"]
  tab.point_at(css("#chart > svg"), x_of(tab, 183.0 + 60.0, 0.0, length), 200.0)
  expect tab.texts(css(".readout > *"))[..2] == ["Swan 1–4 Bull", "10 Nov 2026"]
  tab.type("Follow", "Bull")
  expect tab.texts(css("text.result")) == List.filled(14, "4–1")
}

test "a league of up to forty games is still drawn game by game, with its results" {
  tab = open_league(long_season(2))
  expect lines(tab) == 40 and tab.is_visible("Where a game turned")
  expect tab.texts(css("text.date")) == ["3 Nov 2026", "10 Nov 2026"]
  expect tab.texts(css("text.result"))[..2] == ["Fleece 3–2 Crown", "Swan 1–4 Bull"]
}

test "a game of a long season still shows its own chance" {
  tab = open_league(long_season(3))
  expect tab.is_visible("Where a match turned")
  go(tab, "Game")
  expect tab.is_visible("Where a game turned") and tab.count(css("text.date")) == 0
}
