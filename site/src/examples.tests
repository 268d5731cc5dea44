// Small games for the other tests to share.
import time
import ./fixture { MatchGames }
import ./game { Deal, Game, Points, Side, Target }
import ./league { League }
import ./records { Records }
import ./trace { Trace, Viewpoint, stories_of }

// The points are in counting order: the pone's play, the dealer's, their two hands and the crib.
pub fn deal(points: [Points]) -> Deal {
  Deal {
    pone_play: points.get(0),
    dealer_play: points.get(1),
    pone_hand: points.get(2),
    dealer_hand: points.get(3),
    crib: points.get(4),
  }
}

pub fn day(text: Str) -> time.Date { time.Date.parse(text) else panic("that isn't a date") }

pub fn game_of(take deals: List<Deal>, target: Target = 31, first_dealer: Side = :home) -> Game {
  Game {
    season: "Winter",
    date: day("2026-11-03"),
    home: "Fleece",
    away: "Crown",
    target,
    first_dealer,
    deals,
  }
}

// Fleece deal first, and count out in the second deal before Crown can take two big hands.
pub fn close_game() -> Game { game_of([deal([2, 3, 12, 8, 4]), deal([4, 5, 16, 24, 20])]) }

// That game, in another season or on another date.
pub fn played_on(season: Str, date: Str) -> Game {
  Game { ..close_game(), season, date: day(date) }
}

// Crown deal first and run away with it, until a poor second deal leaves the game unfinished.
pub fn unfinished_game() -> Game {
  Game {
    ..game_of([deal([1, 2, 2, 16, 4]), deal([0, 1, 2, 12, 8])], first_dealer: :away),
    date: day("2026-11-10"),
    home: "Woolpack",
  }
}

// In a new season Crown deal first at home, and Fleece win from well behind.
pub fn comeback_game() -> Game {
  Game {
    ..game_of([deal([0, 4, 2, 12, 8]), deal([0, 5, 2, 16, 12])]),
    season: "Spring",
    date: day("2027-01-05"),
    home: "Crown",
    away: "Fleece",
  }
}

pub fn small_league() -> League {
  League { name: "Test League", games: [close_game(), unfinished_game(), comeback_game()] }
}

// With every game in it, they run from 0 to 8, from 13 to 23 and from 28 to 38.
pub fn small_trace(viewpoint: Viewpoint) -> Trace {
  Trace(stories_of(small_league(), Records(small_league().games)), viewpoint)
}

// Three games of one deal each: Fleece win 31–6, Crown win 1–31, and one is unfinished at 3–6.
pub fn home_win() -> Game { game_of([deal([2, 3, 4, 20, 8])]) }

pub fn away_win() -> Game { game_of([deal([7, 1, 24])]) }

pub fn unfinished() -> Game { game_of([deal([2, 3, 4])]) }

// A league whose matches in Winter have this many games.
pub fn league_of(games: [Game], match_games: MatchGames? = none) -> League {
  var league = League { name: "Test League", games }
  league.set_games_in_a_match("Winter", match_games)
  league
}

// A match is two games. Two are played side by side, then a return begins, and a week on Bull lose.
pub fn two_nights() -> League {
  (swan, later) = (between("Swan", "Bull", away_win()), between("Bull", "Crown", away_win()))
  games = [
    home_win(),
    swan,
    home_win(),
    between("Swan", "Bull", home_win()),
    between("Crown", "Fleece", home_win()),
    Game { ..later, date: day("2026-11-10") },
    Game { ..later, date: day("2026-11-10") },
  ]

  league_of(games, match_games: 2)
}

pub fn between(home: Str, away: Str, game: Game) -> Game { Game { ..game, home, away } }

pub fn trace_of(league: League, viewpoint: Viewpoint = :home_sides) -> Trace {
  Trace(stories_of(league, Records(league.games)), viewpoint)
}

pub fn played_by(home: Str, away: Str, game: Game) -> Game {
  Game { ..game, home_player: "{home}", away_player: "{away}" }
}

// A league in which Ann plays each game at home, and Bob away.
pub fn ann_v_bob(games: [Game]) -> League {
  league_of(games.map(game => played_by("Ann", "Bob", game)))
}

// A match is three games, and Fleece win it from a game down. Each team has a Dave.
pub fn match_night() -> League {
  games = [
    played_by("Ann", "Dave", away_win()),
    played_by("Dave", "Bob", home_win()),
    played_by("Ann", "Bob", home_win()),
  ]

  league_of(games, match_games: 3)
}

// Each week from 3 November has the same four matches of five games: a home win from two games
// down, an away win, a home win, and one that's open at 2–2.
pub fn long_season(weeks: Int) -> League {
  (h, a, u) = (home_win(), away_win(), unfinished())
  night = [a, a, h, h, h].map(game => between("Fleece", "Crown", game))
    + [a, a, a, a, h].map(game => between("Swan", "Bull", game))
    + [h, h, h, h, h].map(game => between("Ship", "Star", game))
    + [h, a, h, a, u].map(game => between("Bell", "Plough", game))
  var games = List<Game>()
  for week in 0..weeks {
    date = day("2026-11-03").plus_days(7 * week) else panic("that's within the calendar")
    games += night.map(game => Game { ..game, date })
  }

  league_of(games, match_games: 5)
}
