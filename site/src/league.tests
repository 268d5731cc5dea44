import ./examples { close_game, day }
import ./sample { sample_league }

fn played(season: Str, date: Str) -> Game { Game { ..close_game(), season, date: day(date) } }

test "games are ordered by date within seasons that overlap" {
  (late, cup, early) =
    (played("Winter", "2026-12-01"), played("Cup", "2026-11-10"), played("Winter", "2026-11-03"))
  league = League { name: "Test", games: [late, cup, early] }
  expect league.in_order() == [early, late, cup]
  expect league.seasons() == ["Winter", "Cup"]
  expect league.teams() == ["Crown", "Fleece"]
}

test "a correction replaces its game, unless that has changed meanwhile" {
  (first, second) = (played("Winter", "2026-11-03"), played("Winter", "2026-11-10"))
  third = played("Winter", "2026-11-17")
  var league = League { name: "Test", games: [first] }
  expect league.put(second, first) and league.games == [second]
  expect not league.put(third, first) and league.games == [second, third]
  expect not league.remove(first) and league.remove(second)
  expect league.games == [third]
}

test "in each sample season, every pub plays each other once at home" {
  expect sample_league.games.size == 90
  expect Set.of(sample_league.games.map(game => (game.season, game.home, game.away))).size == 90
  expect sample_league.games.all(game => game.home != game.away)
}
