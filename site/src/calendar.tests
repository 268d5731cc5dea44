import random
import test_tabs { BrowserTab, css, open_blank_tab, open_tab, wait }
import ./examples { ann_v_bob, between, day, home_win, league_of, long_season, trace_of }
import ./game { Game, Kind }
import ./pages { caption, click_here, click_trace, go, open_league, picture, shapes, x_of }
import ./sample { sample_league }

with test_tabs

fn lines(tab: BrowserTab) -> Int { shapes(tab, "#chart .line") }

test "a season of 120 games is drawn as its matches, with each night's date" {
  tab = open_league(long_season(6))
  expect lines(tab) == 24 and tab.count(css("circle.turn")) == 18
  expect shapes(tab, ".overview path") == 18
  expect tab.texts(css("text.date"))[..2] == ["3 Nov 2026", "10 Nov 2026"]
  expect tab.texts(css("text.result"))[4..8] == ["3–2", "1–4", "5–0", "2–2"]
  least = try trace_of(long_season(6)).matches.filter_map(it => it.verdict?.lowest).min()
  expect tab.texts(css(".flag text")) == ["Bull won the match from {words.percent(least)}"]

  // A night is 183 steps long, and its second match runs from 46 to 83.
  tab.point_at(picture, x_of(tab, 183.0 + 60.0, 0.0, 6.0 * 183.0), 200.0)
  expect tab.texts(css(".readout > *"))[..2] == ["Swan 1–4 Bull", "10 Nov 2026"]
}

test "a season of 280 games is a pile of results for each night, which a click opens" {
  tab = open_league(long_season(14))
  dates = tab.texts(css("text.date"))
  expect dates.size == 14 and dates[..2] == ["3 Nov", "10 Nov"] and dates[13] == "2 Feb"
  turns = trace_of(long_season(14)).matches.filter_map(it => {
    spot = try it.verdict?.turning_point
    some(it.story.games[spot.game].race.counts[spot.place].part.kind)
  })

  expect lines(tab) == 0 and turns.size == 42
  for kind in Kind.all {
    expect shapes(tab, ".tiles .kind-{kind.name}") == turns.count(it => it == kind)
  }

  expect shapes(tab, ".tiles path.open") == 14 and shapes(tab, ".tiles .drawn") == 0
  expect tab.texts(css(".tiles text"))[..4] == ["3–2", "5–0", "2–2", "1–4"]

  // The open match lies across the middle, which is 183 pixels down, with the home wins above it.
  heights = [1, 2, 3, 4].map(n => tab.attribute(css(".tiles text:nth-of-type({n})"), "y") else "")
  expect heights == ["119", "153", "187", "221"]
  tab.point_at(picture, x_of(tab, 1.5, 0.0, 14.0), 200.0)
  expect tab.texts(css(".readout > *")) == [
    "10 Nov 2026",
    "Fleece 3–2 Crown",
    "Swan 1–4 Bull",
    "Ship 5–0 Star",
    "Bell 2–2 Plough (open)",
  ]
  click_here(tab)
  expect caption(tab)[1] == "20 games · 10 Nov 2026" and tab.count(css(".tiles")) == 0
}

// Each night from 1 to 10 November has ten matches of one game.
fn open_ten_nights() -> BrowserTab {
  open_league(ann_v_bob(List.filled_by(100, index => {
    (night, board) = (index / 10 + 1, index % 10 + 1)
    game = between("Home {board}", "Away {board}", home_win())
    Game { ..game, date: day("2026-11-{night.zero_pad(2)}") }
  })))
}

test "piles have their own key, and a tall one reads out eight results and opens to list them all" {
  tab = open_ten_nights()
  expect tab.texts(css(".key li:not(.hint)"))
    == ["A match that turned on", "Play", "Hands", "Crib", "Drawn", "Open"]
  results = List.filled_by(10, board => "Home {board + 1} 1–0 Away {board + 1}")
  tab.point_at(picture, x_of(tab, 2.5, 0.0, 10.0), 200.0)
  expect tab.texts(css(".readout > *")) == ["3 Nov 2026"] + results[..8] + ["and 2 more"]
  click_here(tab)
  expect caption(tab)[1] == "10 games · 3 Nov 2026" and tab.texts(css(".nights button")) == results
}

test "on a phone, dates are left out so that none overlap, and a followed team's wins are on top" {
  tab = open_league(long_season(14))
  tab.resize(375, 800)
  tab.type("Follow", "Bull")
  dates = tab.bounding_boxes(css("text.date"))
  expect dates.size >= 4
  for later in 1..dates.size {
    expect dates[later - 1].x + dates[later - 1].width < dates[later].x
  }

  tiles = tab.bounding_box(css(".tiles .kind-hand"))
  expect tiles.y + tiles.height - tab.bounding_box(picture).y < 183.0
}

test "a league of up to forty games is still drawn game by game, with its results" {
  tab = open_league(long_season(2))
  expect lines(tab) == 40 and tab.is_visible("Where a game turned")
  expect tab.texts(css("text.date")) == ["3 Nov 2026", "10 Nov 2026"]
  expect tab.texts(css("text.result"))[..2] == ["Fleece 3–2 Crown", "Swan 1–4 Bull"]
}

test "a game of a long season still shows its own chance" {
  tab = open_league(long_season(3))
  expect tab.is_visible("Where a match turned")
  go(tab, "Game")
  expect tab.is_visible("Where a game turned") and tab.count(css("text.date")) == 0
}

test "where one night has no room for its year, none has a year" {
  tab = open_tab("/")
  tab.resize(1300, 1000)
  tab.type("Follow", "Hare & Hounds")
  go(tab, "Season")
  expect tab.texts(css("text.date")).join(", ")
    == "6 Oct, 13 Oct, 20 Oct, 27 Oct, 3 Nov, 10 Nov, 17 Nov, 24 Nov, 1 Dec, 8 Dec"
}

test "dates keep their years, and stay apart, as their nights move over the edge" {
  tab = open_league(long_season(14))
  go(tab, "Zoom in")
  go(tab, "Zoom in")
  for _ in 0..12 {
    tab.scroll_by(picture, 17.0, 0.0)
    expect tab.texts(css("text.date")).all(date => date.words().list().size == 3)
    dates = tab.bounding_boxes(css("text.date"))
    expect dates.size >= 3
    for later in 1..dates.size {
      expect dates[later - 1].x + dates[later - 1].width < dates[later].x
    }
  }
}

fn open_sample(width: Int) -> BrowserTab {
  tab = open_blank_tab()
  tab.add_touch_screen()
  tab.set_reduced_motion(true)
  tab.resize(width, 1000)
  tab.visit("/")
  wait(100ms)
  tab
}

// A point in the picture that's just inside a date, and this share of the way across and down it.
fn point_in(tab: BrowserTab, date: Size, across: F64, down: F64 = 0.5) -> (F64, F64) {
  (box, origin) = (tab.bounding_boxes(css("text.date"))[date], tab.bounding_box(picture))
  (
    box.x - origin.x + 1.0 + across * (box.width - 2.0),
    box.y - origin.y + 1.0 + down * (box.height - 2.0),
  )
}

test "a click or a tap on either end of a date opens that night" {
  (width, date) = each((375, "10 Dec"), (1000, "29 Oct"))
  tab = open_sample(width)
  for across in [0.0, 0.5, 1.0] {
    for is_finger in [false, true] {
      tab.click("League")
      (x, y) = point_in(tab, try tab.texts(css("text.date")).find(date), across)
      if is_finger {
        tab.finger_down(picture, x, y)
        tab.finger_up()
      } else {
        click_trace(tab, x, y: y)
      }

      expect tab.texts(css("text.date")) == ["{date} 2024"]
    }
  }
}

// A game each day, few enough to be drawn as lines, and so with no tiles to click.
fn open_short_nights() -> BrowserTab {
  open_league(league_of(List.filled_by(40, days => Game {
    ..sample_league.games[days],
    date: day("2026-05-01").plus_days(days) else panic("that's within the calendar"),
  })))
}

// The test goes by where the browser has drawn the dates. No two nights share a day and a month.
test "at any width, zoom and place, a click anywhere on any date opens the night that it names" {
  set_time_limit(180s)
  tab = if each(false, true) { open_short_nights() } else { open_tab("/") }
  tab.set_reduced_motion(true)
  var rng = random.new(1), clicked = 0
  while clicked < 25 {
    tab.resize(320 + rng.below(1000), 1000)
    tab.click("League")
    for _ in 0..rng.below(6) { tab.press_in(picture, "+") }
    tab.scroll_by(picture, 600.0 * rng.float() - 300.0, 0.0)
    dates = tab.texts(css("text.date"))

    // Close up, names and deals take the place of the dates.
    if dates.is_empty() and tab.count(css("text.deal")) > 0 { continue }
    date = rng.below(dates.size)
    (x, y) = point_in(tab, date, [0.0, 1.0, rng.float()][rng.below(3)], down: rng.float())
    tab.point_at(picture, x, y)
    readout = tab.texts(css(".readout > *"))
    click_here(tab)
    opened = caption(tab)[1].cut_text(" · ").1 else ""
    expect opened.starts_with(dates[date]) and not opened.contains(" to ")

    // What's read out beside the pointer is of no other night.
    expect readout.all(line => not line.contains(" 202") or line.starts_with(opened))
    clicked += 1
  }
}
