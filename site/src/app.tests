import test_tabs { css, open_tab }

test "the page opens on the sample league" with test_tabs {
  tab = open_tab("/")
  expect tab.is_visible("Calder Valley Crib League")
  expect (tab.attribute(css("#chart .line"), "d") else "").bytes.count(c => c == 'M') == 90
  expect tab.texts(css("text.season")) == ["2024–25", "2025–26", "2026–27"]
  expect tab.texts(css(".flag text")) == ["Fleece won from {tab.texts(css(".odds b"))[0]}"]
}
