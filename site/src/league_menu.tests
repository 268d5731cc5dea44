import test_tabs { BrowserTab, css, open_tab, role, wait }
import ./examples { small_league }
import ./pages { caption, open_small_league }

with test_tabs

fn choose(tab: BrowserTab, item: Str) {
  tab.click("League file")
  tab.click(item)
}

fn drop(tab: BrowserTab, name: Str, contents: [u8]) {
  tab.add_file(name, "text/csv", contents)
  tab.drop_files(css(".drop-zone"), [name])
  wait(100ms)
}

test "a league of one's own starts empty, with none of the sample in it" {
  tab = open_tab("/")
  tab.click("Start your own league")
  expect tab.is_disabled("Start")
  tab.type("League’s name", "Otley & District")
  tab.click("Start")
  tab.reload()
  expect tab.is_visible("Otley & District") and tab.is_visible("No games yet")
  expect not tab.is_visible("Start your own league")
}

test "the sample is still called made up once it's been changed" {
  tab = open_tab("/")
  choose(tab, "Rename the league…")
  tab.type("League’s name", "Ours")
  tab.click("Rename")
  expect tab.is_visible("Ours") and tab.is_visible("Start your own league")
  expect caption(tab)[1].starts_with("90 games")
  choose(tab, "Show the sample league")
  expect tab.is_visible("Replace Ours?")
}

test "real games aren't replaced without asking, and Undo brings them back" {
  tab = open_small_league()
  choose(tab, "Show the sample league")
  tab.click("Cancel")
  expect tab.is_visible("Test League")
  choose(tab, "Show the sample league")
  tab.click("Replace it")
  expect tab.is_visible("Calder Valley Crib League")
  tab.click("Undo")
  expect tab.is_visible("Test League")
}

test "the secretary's download opens in a reader's browser" {
  secretary = open_small_league()
  choose(secretary, "Download as CSV")
  file = secretary.downloads()[0]
  expect file.name == "Test League.csv"
  reader = open_tab("/", browser: "reader")
  choose(reader, "Open a CSV file…")
  drop(reader, file.name, file.body)
  expect reader.is_visible("Test League") and caption(reader) == caption(secretary)
  expect reader.texts(css(".teams td")) == secretary.texts(css(".teams td"))
}

test "a bad file changes nothing, and a good one asks first" {
  tab = open_small_league()
  choose(tab, "Open a CSV file…")
  drop(tab, "photo.csv", [0xff, 0xd8, 0xff])
  expect tab.has_text(role(:alert), "That isn’t a text file.")
  text = league_file.write(League { ..small_league(), name: "Other" })
  drop(tab, "bad.csv", text.replace(",16,", ",19,"))
  expect tab.has_text(role(:alert), "Line 3: Deal 2")
  drop(tab, "good.csv", text)
  expect tab.is_visible("Replace Test League?")
  tab.click("Replace it")
  expect tab.is_visible("Other") and tab.count(css("dialog")) == 0
}

test "a saved league that can't be read is reported" {
  tab = open_small_league()
  damaged = "\{\"league\": 7}"
  tab.store_file("league", damaged.bytes)
  tab.store(:local, "league", if each(false, true) { damaged } else { none }, is_heard: false)
  tab.reload()
  wait(100ms)
  expect tab.has_text(role(:alert), "can’t be read")
}
