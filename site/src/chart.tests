import test_tabs { BrowserTab, css, open_tab, wait }
import ./examples { game_of, match_night, small_league, two_nights }
import ./game { Game }
import ./pages {
  caption, click_here, click_trace, go, open_league, open_small_league, path, picture, shapes, x_of,
}
import ./paths { chance_at, lines_in }

with test_tabs

// Reads a path back as positions on the axis and chances, for the corners that are in the frame.
fn corners(tab: BrowserTab, selector: Str, from: F64, to: F64) -> List<(Int, Int)> {
  (left, right) = (x_of(tab, from, from, to), x_of(tab, to, from, to))
  lines_in(path(tab, selector)).flat_map(line => copy line).filter_map(((x, y)) => {
    if x < left - 1.0 or x > right + 1.0 { return none }
    position = from + (x - left) / (right - left) * (to - from)
    some((try position.round().to_int(), chance_at(y)))
  })
}

// The middle of each dot in the picture.
fn dots(tab: BrowserTab) -> List<(F64, F64)> {
  origin = tab.bounding_box(picture)
  tab.bounding_boxes(css("circle.turn"))
    .map(dot => (dot.x + dot.width / 2.0 - origin.x, dot.y + dot.height / 2.0 - origin.y))
}

// The heights at which the last two cribs' bars end.
fn crib_tips(tab: BrowserTab) -> List<Text> {
  bars = path(tab, ".bars.kind-crib").split('M').list().map(bar => "{bar.cut('V').1 else ""}")
  bars[bars.size - 2..]
}

test "the line is drawn through each chance, in the colour of its points" {
  tab = open_small_league()
  go(tab, "Season")
  go(tab, "Earlier")
  click_trace(tab, x_of(tab, 3.0, 0.0, 23.0))
  expect corners(tab, "#chart .line", 0.0, 8.0)
    == [(0, 567), (1, 559), (2, 544), (3, 363), (4, 266), (5, 202), (6, 314), (7, 270), (8, 1000)]
  expect corners(tab, ".stroke.kind-crib", 0.0, 8.0) == [(4, 266), (5, 202)]
  expect corners(tab, ".stroke.kind-hand", 0.0, 8.0).map(it => it.0) == [2, 3, 3, 4, 7, 8]
}

test "the buttons zoom from the league to the deal where its best comeback turned" {
  tab = open_small_league()
  expect caption(tab) == ["Winter to Spring", "3 games · 3 Nov 2026 to 5 Jan 2027"]
  expect tab.is_disabled("Earlier") and tab.is_disabled("Later")
  go(tab, "Season")
  expect caption(tab) == ["Spring", "1 game · 5 Jan 2027"]
  go(tab, "Game")
  expect caption(tab) == ["Crown v Fleece", "5 Jan 2027 · Spring · first to 31"]
  go(tab, "Deal")
  expect caption(tab) == ["Crown v Fleece, deal 2", "5 Jan 2027 · Fleece’s deal and crib"]
  expect tab.is_disabled("Later")
  tab.click("Earlier")
  tab.click("Earlier")
  expect caption(tab)[0] == "Woolpack v Crown, deal 2"
}

test "a click opens a game, and another opens a deal" {
  tab = open_small_league()
  click_trace(tab, x_of(tab, 20.0, 0.0, 43.0))
  expect caption(tab)[0] == "Woolpack v Crown"
  click_trace(tab, x_of(tab, 14.0, 13.0, 23.0))
  expect caption(tab)[0] == "Woolpack v Crown, deal 1"
}

test "a drag moves along the trace, and isn't taken for a click" {
  tab = open_small_league()
  go(tab, "Game")
  tab.point_at(picture, x_of(tab, 29.0, 28.0, 38.0), 200.0)
  tab.pointer_down()
  tab.point_at(picture, x_of(tab, 32.0, 28.0, 38.0), 200.0)
  tab.pointer_up()
  wait(600ms)
  expect corners(tab, "#chart .line", 25.0, 35.0)[..2] == [(28, 567), (29, 621)]
  expect corners(tab, "#chart .line", 25.0, 35.0).last() == (35, 851)
}

test "the keys zoom in and out" {
  tab = open_small_league()
  for _ in 0..8 { tab.press_in(picture, "+") }
  expect caption(tab)[0] == "Woolpack v Crown, deal 2"
  tab.press_in(picture, "0")
  expect caption(tab)[0] == "Winter to Spring"
}

test "following a team turns its away games over, and keeps the open game" {
  tab = open_small_league()
  go(tab, "Game")
  tab.type("Follow", "Fleece")
  expect caption(tab)[0] == "Crown v Fleece"
  expect corners(tab, "#chart .line", 13.0, 23.0).map(it => it.1)
    == [433, 379, 361, 216, 154, 75, 118, 149, 345, 708, 1000]
  tab.type("Follow", "Woolpack")
  expect caption(tab) == ["Winter", "1 game · 10 Nov 2026"]
}

test "from afar, each finished game has a dot in the colour of the count that turned it" {
  tab = open_small_league()
  expect tab.count(css("circle.turn")) == 2 and tab.count(css("circle.turn.kind-hand")) == 2
  expect (dots(tab)[1].0 - x_of(tab, 36.5, 0.0, 43.0)).abs() < 1.0
}

test "close up, each count is named, with its swing and the points that it pegged" {
  tab = open_small_league()
  go(tab, "Deal")
  expect tab.texts(css("text.name")) == ["Crown", "Fleece"]
  expect tab.texts(css("text.winner")) == ["Fleece"]
  expect tab.texts(css(".whose"))
    == ["Crown’s play", "Fleece’s play", "Crown’s hand", "Fleece’s hand", "Fleece’s crib"]
  expect tab.texts(css("text.swing")) == ["−4.3", "−3.1", "−19.6", "−36.3", "−29.2"]
  expect tab.texts(css(".pegged")) == ["0", "5", "2", "16", "8"]
}

test "a bar's length is its swing" {
  tab = open_small_league()
  go(tab, "Game")
  expect tab.texts(css(".swing-axis text")) == ["+40", "swing", "−40"]

  // This game's cribs swung it by +7.9 and −29.2, and a bar has a pixel for each point.
  expect crib_tips(tab) == ["364.1", "401.2"]
}

test "the pointer reads out the count that it's on, or the game between counts" {
  tab = open_small_league()
  tab.point_at(picture, x_of(tab, 7.5, 0.0, 43.0), 200.0)
  expect tab.texts(css(".readout > *")) == [
    "Fleece’s hand of 16 (12 needed)",
    "Deal 2 · Fleece 31–19 Crown",
    "Fleece 27.0% → 100.0% (+73.0)",
  ]
  tab.point_at(picture, x_of(tab, 27.0, 0.0, 43.0), 200.0)
  expect tab.texts(css(".readout > *"))
    == ["Crown 26–31 Fleece", "5 Jan 2027", "Fleece won from 7.5%"]
  tab.hover(css("h1"))
  expect tab.count(css(".readout")) == 0
}

test "a press on the overview moves the view there, and letting go stops it following" {
  tab = open_small_league()
  go(tab, "Game")
  width = tab.bounding_box(css(".overview")).width
  tab.point_at(css(".overview"), width * 18.0 / 43.0, 10.0)
  click_here(tab)
  tab.point_at(css(".overview"), 5.0, 10.0)
  expect caption(tab)[0] == "Woolpack v Crown"
}

test "when a team is followed away from home, all that's drawn is from its side" {
  tab = open_small_league()
  tab.type("Follow", "Fleece")
  go(tab, "Game")
  expect tab.texts(css("text.name[y='48']")) == ["Fleece"]
  expect tab.texts(css(".pegged[y='66']")) == ["0", "2", "5", "16", "8"]
  expect crib_tips(tab) == ["379.9", "342.8"]
  expect tab.texts(css(".deals td:last-child")) == ["−35.8", "+92.5"]
  tab.point_at(picture, x_of(tab, 21.5, 13.0, 23.0), 200.0)
  expect tab.texts(css(".readout > *"))[2] == "Fleece 34.5% → 70.8% (+36.3)"
}

test "a followed team's wins are at the top of the labels, the dots and the overview" {
  tab = open_small_league()
  tab.type("Follow", "Fleece")
  expect tab.attribute(css(".overview path"), "d") == "M142.9 14.0v-10.0M642.9 14.0v-12.5"

  // The games turned from 27.0% to 100%, and from 34.5% to 70.8%.
  expect dots(tab).map(((_, y)) => chance_at(y)) == [635, 526]
  go(tab, "Deal")
  expect tab.texts(css("text.swing")) == ["+4.3", "+3.1", "+19.6", "+36.3", "+29.2"]
}

// Games with no deals lengthen the trace, and change no chance.
fn open_from_afar() -> BrowserTab {
  var league = small_league()
  league.games += List.filled(30, Game { ..game_of([]), season: "Spring" })
  tab = open_league(league)
  tab.resize(640, 1000)
  wait(100ms)
  tab
}

test "from afar, a followed team's comeback is flagged near the end where it would have lost" {
  tab = open_from_afar()
  expect tab.texts(css("text.end")) == ["▲ Home win", "▼ Away win"]
  tab.type("Follow", "Fleece")
  expect tab.texts(css("text.end")) == ["▲ Fleece win", "▼ Fleece lose"]
  expect tab.texts(css(".flag text")) == ["Fleece won from 7.5%"]
  height = try (try tab.attribute(css(".flag circle"), "cy")).to_float()
  expect (height - (288.0 - 210.0 * 0.075)).abs() < 0.01
}

test "the overview's ticks point to the winners, and are longer for a greater comeback" {
  // The home side won from 20.2% at position 4 of 43, and the away side from 7.5% at 33.
  expect open_small_league().attribute(css(".overview path"), "d")
    == "M93.0 14.0v-10.0M767.4 14.0v12.5"
}

test "the flag is on the line, where the greatest comeback's winner was lowest" {
  tab = open_from_afar()
  tab.click("Zoom to this game")
  go(tab, "Season")

  // The winners were the away side, so their 7.5% is that far below the top of the 210 pixels.
  expect tab.texts(css(".flag text")) == ["Fleece won from 7.5%"]
  height = try (try tab.attribute(css(".flag circle"), "cy")).to_float()
  expect (height - (78.0 + 210.0 * 0.075)).abs() < 0.01
}

// A test's tab sends no Ctrl with its wheel, even while the key is down, so this makes the event.
test "the wheel zooms only while Ctrl is held" {
  expect wheel_motion(PointerEvent { dy: -300.0 }) is none
  expect (try wheel_motion(PointerEvent { dy: -300.0, ctrl: true })).scale > 1.0
}

test "a sideways wheel moves along the trace, and a plain one leaves it alone" {
  tab = open_small_league()
  go(tab, "Game")
  tab.scroll_by(picture, 0.0, -300.0)
  expect tab.attribute("Cursor A", "aria-valuenow") == "28"
  tab.scroll_by(picture, x_of(tab, 28.0, 28.0, 38.0) - x_of(tab, 31.0, 28.0, 38.0), 0.0)
  expect tab.attribute("Cursor A", "aria-valuenow") == "25"
}

test "a match's games come together, and are numbered wherever they're named" {
  tab = open_league(two_nights())
  tab.click("Every game")
  go(tab, "Zoom to Fleece v Crown, game 1 of 2, 3 Nov 2026")
  expect tab.texts(css(".ends dd"))[0] == "The start of Fleece v Crown, game 1 of 2, 3 Nov 2026"
  expect tab.texts(css(".results tbody td:first-child"))[0] == "10 Nov 2026 · game 1 of 2"
  for title in [
    "Fleece v Crown, game 2 of 2",
    "Swan v Bull, game 1 of 2",
    "Swan v Bull, game 2 of 2",
    "Crown v Fleece, game 1 of 2",
  ] {
    go(tab, "Later")
    expect caption(tab)[0] == title
  }

  go(tab, "Deal")
  expect caption(tab)[0] == "Crown v Fleece, game 1 of 2, deal 1"
}

// The games run from 0 to 3, from 8 to 13 and from 18 to 23.
test "a match is one line through its games, for whoever is followed" {
  tab = open_league(match_night())
  go(tab, "Match")
  ends: List<Int> = [0, 3, 8, 13, 18, 23]
  expect corners(tab, "#chart .line", 0.0, 23.0).filter(it => ends.has(it.0)).map(it => it.1)
    == [573, 301, 301, 549, 549, 1000]
  expect shapes(tab, "#chart .line") == 1
  expect tab.texts(css("text.game")) == ["Game 1", "Game 2", "Game 3"]
  expect tab.texts(css("text.winner")) == ["Dave", "Dave", "Ann"]
  expect tab.texts(css("text.swing"))[11] == "+33.9" and tab.is_visible("Where a match turned")
  [(x, _)] = dots(tab) else panic("a match turns once")
  expect (x - x_of(tab, 21.5, 0.0, 23.0)).abs() < 1.0
  tab.type("Follow", "Crown")
  expect corners(tab, "#chart .line", 0.0, 23.0).filter(it => ends.has(it.0)).map(it => it.1)
    == [427, 699, 699, 451, 451, 0]
}

test "a match's ends say who wins there, with a followed team at the top" {
  tab = open_tab("/")
  tab.resize(1300, 1000)
  tab.type("Night", "8 Oct 2024")
  go(tab, "Woolpack 2–1 Black Bull")
  expect tab.texts(css("text.end")) == ["▲ Woolpack win the match", "▼ Black Bull win the match"]
  tab.type("Follow", "Black Bull")
  expect tab.texts(css("text.end")) == ["▲ Black Bull win the match", "▼ Woolpack win the match"]
}

test "in a match, the pointer reads out the match chance, and a click opens a game's own" {
  tab = open_league(match_night())
  click_trace(tab, x_of(tab, 1.0, 0.0, 28.0))
  tab.point_at(picture, x_of(tab, 21.5, 0.0, 23.0), 200.0)
  expect tab.texts(css(".readout > *"))[2] == "Fleece’s match chance 63.5% → 97.4% (+33.9)"
  tab.point_at(picture, x_of(tab, 4.0, 0.0, 23.0), 200.0)
  expect tab.texts(css(".readout > *")) == [
    "Fleece 1–31 Crown",
    "3 Nov 2026 · game 1 of 3",
    "Fleece’s match chance 57.3% → 30.1% (−27.2)",
  ]
  click_trace(tab, x_of(tab, 10.0, 0.0, 23.0))
  expect caption(tab)[0] == "Fleece v Crown, game 2 of 3"
  expect corners(tab, "#chart .line", 8.0, 13.0)[0] == (8, 549)
  go(tab, "Earlier")
  expect corners(tab, "#chart .line", 0.0, 5.0).last() == (3, 0)
}

// How far each dot is from the nearest point of the line, in pixels.
fn dots_off_the_line(tab: BrowserTab) -> List<F64> {
  var pieces = List<((F64, F64), (F64, F64))>()
  for ends in lines_in(path(tab, "#chart .line")) {
    for later in 1..ends.size { pieces.push((ends[later - 1], ends[later])) }
  }

  height = tab.bounding_box(picture).height
  dots(tab).map(((x, y)) => {
    var least = height
    for ((x1, y1), (x2, y2)) in pieces {
      (across, down) = (x2 - x1, y2 - y1)
      if across == 0.0 and down == 0.0 { continue }
      along = ((x - x1) * across + (y - y1) * down) / (across * across + down * down)
      share = along.clamp(0.0, 1.0)
      least = min(least, (x1 + share * across - x).hypot(y1 + share * down - y))
    }

    least
  })
}

test "each dot sits on its match's line, however few of the counts are drawn" {
  tab = open_tab("/")
  tab.resize(1300, 1000)
  tab.type("Follow", "Hare & Hounds")
  go(tab, "Season")
  expect dots_off_the_line(tab).map(pixels => pixels < 0.5) == List.filled(5, true)
  for level in ["League", "Match"] {
    go(tab, level)
    expect dots_off_the_line(tab).all(pixels => pixels < 0.5)
  }
}
