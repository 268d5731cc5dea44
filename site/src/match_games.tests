import test_tabs { BrowserTab, css, role }
import ./league { League }
import ./pages { caption, choose, go, open_league, open_small_league, set_match_games }

with test_tabs

// What the dialog shows for Winter and for Spring.
fn numbers(tab: BrowserTab) -> List<Text> {
  choose(tab, "Games in a match…")
  var shown = List<Text>()
  for season in ["Winter", "Spring"] {
    tab.type(role(:field, "Season"), season)
    shown.push(tab.value("Games in a match"))
  }

  tab.click("Cancel")
  shown
}

test "each season has its own number, which is saved, blanked and undone" {
  tab = open_small_league()
  set_match_games(tab, "15")
  go(tab, "Season")
  go(tab, "Earlier")
  set_match_games(tab, " 1 ")
  expect numbers(tab) == ["1", "15"] and caption(tab)[0] == "Winter"
  set_match_games(tab, "")
  expect numbers(tab) == ["", "15"]
  tab.click("Undo")
  tab.reload()
  expect numbers(tab) == ["1", "15"]
}

test "a number that isn't from 1 to 15 is refused" {
  tab = open_small_league()
  set_match_games(tab, each("0", "16", "-3", "2.5", "five"))
  expect tab.has_text(css("dialog .danger"), "from 1 to 15") and tab.is_focused("Games in a match")
  tab.click("Cancel")
  expect numbers(tab) == ["", ""] and not tab.is_visible("Undo")
}

test "a league with no games has no season to set it for" {
  tab = open_league(League { name: "New" })
  tab.click("League file")
  expect tab.is_disabled("Games in a match…")
}
