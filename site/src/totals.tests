import test_tabs { BrowserTab, css }
import ./examples { long_season }
import ./pages { go, open_league, open_small_league, picture, rows, x_of }

with test_tabs

fn net(tab: BrowserTab) -> List<Text> { tab.texts(css(".net > *")) }

fn press(tab: BrowserTab, cursor: Str, key: Str, times: Int = 1) {
  for _ in 0..times { tab.press_in("Cursor {cursor}", key) }
}

test "at first the cursors take in the whole league" {
  tab = open_small_league()
  expect tab.texts(css(".ends dd"))
    == ["The start of Fleece v Crown, 3 Nov 2026", "The end of Crown v Fleece, 5 Jan 2027"]

  // The three games moved the home sides by +43.3, +11.4 and −56.7.
  expect net(tab)
    == ["−2.0", "for the home sides over 3 games. A swing of 100 is worth one whole game."]
  expect tab.texts(css(".totals .bars b")) == ["+5.4", "+0.2", "−7.6"]
  expect tab.attribute(css(".kind-play .track i"), "style") == "width: 35%;"
  expect tab.attribute(css(".kind-crib .track .loss"), "style") == "width: 50%;"
  expect tab.texts(css(".teams tbody tr")).size == 3
  expect rows(tab, ".teams") == [
    "Fleece 62 +4.7 +80.4 +14.9 +100.0",
    "Woolpack 24 +1.1 −9.8 +20.1 +11.4",
    "Crown 69 −5.8 −70.6 −35.0 −111.4",
  ]
}

test "a followed team's swings are split into its own and its opponents'" {
  tab = open_small_league()
  tab.type("Follow", "Fleece")
  expect net(tab)[0] == "+100.0"
  expect tab.texts(css(".totals .bars small"))
    == ["own +7.4 · opponents’ −2.7", "own +85.1 · opponents’ −4.7", "own +22.8 · opponents’ −7.9"]
}

test "the cursors follow the zoom, and a whole game's swings end in certainty" {
  tab = open_small_league()
  go(tab, "Game")
  expect net(tab) == ["−56.7", "for Crown, whose chance went from 56.7% to 0.0%"]
  expect tab.count(css(".track .loss")) == 3
  go(tab, "Deal")
  expect net(tab) == ["−92.5", "for Crown, whose chance went from 92.5% to 0.0%"]
}

test "a followed team's away game goes from its own chance, and not its opponents'" {
  tab = open_small_league()
  tab.type("Follow", "Fleece")
  go(tab, "Game")
  expect net(tab) == ["+56.7", "for Fleece, whose chance went from 43.3% to 100.0%"]

  // From the end of the first deal's play, until just before the winning crib.
  press(tab, "A", "right", times: 2)
  press(tab, "B", "left")
  expect net(tab) == ["+34.7", "for Fleece, whose chance went from 36.1% to 70.8%"]
  expect tab.texts(css(".totals .bars b")) == ["+7.4", "+35.2", "−7.9"]
  expect rows(tab, ".teams")
    == ["Fleece 23 +7.4 +35.2 −7.9 +34.7", "Crown 22 −7.4 −35.2 +7.9 −34.7"]
}

test "a followed team's totals name it, and leave out the games that it didn't play" {
  tab = open_small_league()
  tab.type("Follow", "Fleece")
  expect net(tab) == ["+100.0", "for Fleece over 2 games. A swing of 100 is worth one whole game."]
  expect rows(tab, ".teams")
    == ["Fleece 62 +4.7 +80.4 +14.9 +100.0", "Crown 45 −4.7 −80.4 −14.9 −100.0"]
}

test "a dragged cursor stays put through a zoom, until it's reset" {
  tab = open_small_league()
  tab.point_at("Cursor A", 29.0, 12.0)
  tab.pointer_down()
  tab.point_at(picture, x_of(tab, 33.0, 0.0, 43.0), 12.0)
  tab.pointer_up()
  tab.point_at("Cursor A", 5.0, 12.0)
  expect tab.texts(css(".ends dd"))[0]
    == "After Crown’s crib in deal 1 of Crown v Fleece, 5 Jan 2027"
  go(tab, "Season")
  go(tab, "Earlier")
  expect net(tab)[0] == "−92.5" and tab.count(css(".parked")) == 2
  tab.click("Reset cursors")
  expect net(tab)[0] == "+54.7" and tab.count(css(".parked")) == 0
}

test "the keys put the cursors in different games, in either order" {
  tab = open_small_league()
  press(tab, "A", "right", times: 15)
  press(tab, "B", "home")
  press(tab, "B", "pageup")
  press(tab, "B", "left")
  expect net(tab)[0] == "+75.3"
  expect tab.texts(css(".teams tbody td:nth-child(2)")) == ["12", "1", "2"]
}

test "Page Down goes back a game at a time" {
  tab = open_small_league()
  for start in ["28", "13", "0", "0"] {
    press(tab, "B", "pagedown")
    expect tab.attribute("Cursor B", "aria-valuenow") == start
  }
}

test "cursors with nothing between them say so" {
  tab = open_small_league()
  press(tab, "B", "home")
  press(tab, "B", "left")
  expect tab.has_text(css(".totals"), "Nothing was counted")
}

test "following another team lets the cursors go" {
  tab = open_small_league()
  press(tab, "A", "end")
  tab.type("Follow", "Woolpack")
  expect net(tab) == ["+11.4", "for Woolpack, whose chance went from 43.3% to 54.7%"]
}

test "while a team is followed, the table says that the others' rows are only against it" {
  tab = open_small_league()
  expect not tab.has_text(css(".totals"), "count only their games")
  tab.type("Follow", "Fleece")
  expect tab.is_visible("The other teams’ rows count only their games against Fleece.")
}

test "a thousand games have their comma" {
  expect net(open_league(long_season(50)))[1]
    == "for the home sides over 1,000 games. A swing of 100 is worth one whole game."
}
