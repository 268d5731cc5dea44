import ./examples { away_win, close_game, home_win, played_on, trace_of }
import ./game { Side }
import ./sample { sample_league }

fn first_of(game: Game) -> Entry { Entry { game, twin: 0 } }

fn told(league: League) -> List<List<Game>> { league.in_order().map(it => copy it.games) }

test "games are ordered by date within seasons that overlap" {
  (late, cup, early) = (
    played_on("Winter", "2026-12-01"),
    played_on("Cup", "2026-11-10"),
    played_on("Winter", "2026-11-03"),
  )
  league = League { name: "Test", games: [late, cup, early] }
  expect told(league) == [[early], [late], [cup]]
  expect league.seasons() == ["Winter", "Cup"]
  expect league.teams() == ["Crown", "Fleece"]
}

type Season = winter | cup | summer
type Night = Int where 1 <= it <= 4

// A plain model: take the earliest game that's left, and then all of its season, night by night.
// Each game that's left that night begins a match, which takes up to fifteen of the same sides'.
fn by_hand(games: [Game]) -> List<List<Game>> {
  var matches = List<List<Game>>(), left: List<Game> = games
  for opening_day in 1..=4 {
    for opener in games {
      if opener.date.day != opening_day { continue }
      for date in 1..=4 {
        night = left.filter(game => game.season == opener.season and game.date.day == date)
        for first in night {
          if not left.has(first) { continue }
          theirs = night.filter(
            game => left.has(game) and game.home == first.home and game.away == first.away
          )
          taken: List<Game> = theirs[..min(theirs.size, 15)]
          left.retain(game => not taken.has(game))
          matches.push(taken)
        }
      }
    }
  }

  matches
}

type Pub = fleece | crown | swan
type Run = Int where 1 <= it <= 9
type Cards = List<(Season, Night, Pub, Pub, Run)> where it.size <= 30

test "scorecards that come in any order are told as a plain model tells them" (cards: Cards) {
  var games = List<Game>()
  for (season, night, home, away, run) in cards {
    // Each game has its own target, so that no two are alike.
    for _ in 0..run {
      game = played_on(season.name, "2026-11-0{night}")
      games.push(Game { ..game, home: home.name, away: away.name, target: games.size + 1 })
    }
  }

  expect told(League { name: "Test", games }) == by_hand(games)
}

test "a sixteenth game begins another match, after those that began before it" {
  other = Game { ..away_win(), home: "Swan" }
  fifteen = List.filled(15, home_win())
  games = fifteen[..1] + [other] + fifteen[1..] + [away_win(), other, home_win()]
  expect told(League { name: "Test", games }) == [fifteen, [other, other], [away_win(), home_win()]]
}

test "a season's spellings share their games in a match" {
  var league = League { name: "Test" }
  league.set_games_in_a_match("2026-27", 5)
  expect league.games_in_a_match("2026–27") == 5 and league.games_in_a_match("2026") is none
  league.set_games_in_a_match("2026–27", none)
  expect league == League { name: "Test" }
}

test "a correction replaces its game, unless that has changed meanwhile" {
  (first, second) = (played_on("Winter", "2026-11-03"), played_on("Winter", "2026-11-10"))
  third = played_on("Winter", "2026-11-17")
  var league = League { name: "Test", games: [first] }
  expect league.put(second, first_of(first)) and league.games == [second]
  expect not league.put(third, first_of(first)) and league.games == [second, third]
  expect not league.remove(first_of(first)) and league.remove(first_of(second))
  expect league.games == [third]
}

test "of two games that are alike, just one is corrected or deleted" {
  (twice, other) = (played_on("Winter", "2026-11-03"), played_on("Winter", "2026-11-10"))
  mended = played_on("Winter", "2026-11-17")
  entered = League { name: "Test", games: [other, twice, twice, other] }
  var corrected = copy entered, thinned = copy entered
  expect corrected.put(mended, first_of(twice)) and corrected.games == [other, mended, twice, other]
  expect thinned.remove(first_of(twice)) and thinned.games == [other, twice, other]
}

test "the twin that's meant is the one that's changed, or the last if there are too few" {
  (twice, other) = (played_on("Winter", "2026-11-03"), played_on("Winter", "2026-11-10"))
  entered = League { name: "Test", games: [twice, other, twice] }
  meant = Entry { game: twice, twin: each(1, 2) }
  var corrected = copy entered, thinned = copy entered
  expect corrected.put(other, meant) and corrected.games == [twice, other, other]
  expect thinned.remove(meant) and thinned.games == [twice, other]
}

test "a game that's saved unchanged isn't added again, unless it's entered as new" {
  var league = League { name: "Test", games: [close_game()] }
  expect league.put(close_game(), first_of(close_game())) and league.games.size == 1
  expect not league.put(close_game(), none) and league.games.size == 2
}

test "in each sample season, every pub has one match at home to each other" {
  fixtures =
    sample_league.in_order().map(it => (it.fixture.season, it.fixture.home, it.fixture.away))
  expect fixtures.size == 90 and Set.of(fixtures).size == 90
  expect sample_league.games.all(game => game.home != game.away)
}

test "the sample has players, and its latest season has wins, draws and an open match" {
  expect sample_league.games.all(game => Side.all.all(side => game.player(side) is not none))
  outcomes = trace_of(sample_league).matches[60..].map(it => it.story.outcome())
  expect Set.of(outcomes).size == 4
}
