import test_tabs { BrowserTab, css }
import ./examples { long_season, two_nights }
import ./pages { caption, click_trace, go, open_league, x_of }

with test_tabs

fn listed(tab: BrowserTab) -> List<Text> { tab.texts(css(".nights button")) }

test "a night is found by its date, and its matches open from their results" {
  tab = open_league(long_season(14))
  tab.resize(each(1300, 375), 1000)
  expect listed(tab) == [] and tab.count(css(".nights optgroup option")) == 14
  tab.type("Night", "15 Dec 2026")
  expect caption(tab) == ["Winter", "20 games · 15 Dec 2026"]
  expect listed(tab)
    == ["Fleece 3–2 Crown", "Swan 1–4 Bull", "Ship 5–0 Star", "Bell 2–2 Plough (open)"]
  go(tab, "Swan 1–4 Bull")
  expect caption(tab)[0] == "Swan 1–4 Bull" and caption(tab)[1].starts_with("15 Dec 2026")
  expect tab.texts(css(".nights [aria-current=true]")) == ["Swan 1–4 Bull"]
  expect not tab.overflows_horizontally(css("html"))
  go(tab, "Season")
  expect listed(tab) == [] and tab.value("Night") == ""
}

test "a click on a date opens its night" {
  tab = open_league(long_season(14))
  click_trace(tab, x_of(tab, 2.5, 0.0, 14.0), y: 424.0)
  expect caption(tab)[1] == "20 games · 17 Nov 2026"
  expect tab.texts(css("text.date")) == ["17 Nov 2026"]
  expect tab.texts(css("text.result")) == listed(tab)
}

test "a followed team has only its own nights and matches" {
  tab = open_league(two_nights())
  tab.type("Follow", "Fleece")
  expect tab.texts(css(".nights optgroup option")) == ["3 Nov 2026"]
  expect listed(tab) == ["Fleece 2–0 Crown", "Crown 1–0 Fleece (open)"]
}
