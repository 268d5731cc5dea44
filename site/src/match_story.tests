import ./examples { away_win, game_of, home_win, unfinished }
import ./fixture { matches_of }
import ./game { Game }
import ./records { Records }

fn story_of(games: [Game], size: MatchGames? = none) -> MatchStory {
  MatchStory(matches_of(games)[0], size, Odds(Records(games), 31))
}

fn chances_between_games(story: MatchStory, side: Side) -> List<Chance> {
  List.filled_by(story.games.size, game => story.chance(side, game, 0)) + [story.last_chance(side)]
}

fn turn(story: MatchStory) -> (Spot, Int)? {
  verdict = try story.verdict()
  spot = verdict.turning_point
  (spot, story.swing(verdict.winner, spot.game, spot.place))
}

test "a match that's won from a game down" {
  story = story_of([away_win(), home_win(), home_win()], size: 3)
  expect story.games.all(game => game.chance(:home, 0) == 549)
  expect chances_between_games(story, :home) == [573, 301, 549, 1000]
  expect chances_between_games(story, :away) == [427, 699, 451, 0]
  expect [0, 1, 2].map(game => story.game_swing(:home, game)) == [-272, 248, 451]
  expect story.swings_by_kind(:home) == Tally { play: -86, hand: 473, crib: 40 }
  expect story.outcome() == :won(:home) and story.verdict()?.lowest == 301
  expect turn(story) == (Spot { game: 2, place: 3 }, 339)
}

test "a match is certain from its winning count, and a later game doesn't swing it" {
  story = story_of([home_win(), home_win(), away_win()], size: 3)
  expect story.chances[1][0] == 797 and story.chances[1][4..] == [988, 1000]
  expect story.chances[2] == [1000, 1000, 1000, 1000] and story.game_swing(:home, 2) == 0
  expect (story.wins(:home), story.wins(:away)) == (2, 1)
  expect turn(story) == (Spot { game: 0, place: 3 }, 168)
}

test "two wins take a match of up to three games, and leave one of four or five open" {
  for size in [4, 5] {
    story = story_of([home_win(), home_win()], size: size)
    expect story.outcome() == :open and story.last_chance(:home) == 875 and story.size == size
  }

  for (size, games) in [(some(3), 3), (some(1), 2), (none, 2)] {
    story = story_of([home_win(), home_win()], size: size.map(it => MatchGames(it)))
    expect story.outcome() == :won(:home) and story.size == games
  }
}

test "level sides draw only if every game has finished" {
  drawn = story_of([home_win(), away_win()])
  expect drawn.outcome() == :drawn and drawn.verdict() is none
  expect drawn.chance(:home, 0, 0) == 528 and drawn.last_chance(:home) == 500
  open = story_of([home_win(), away_win(), unfinished()])
  expect open.outcome() == :open and open.last_chance(:home) == 632
  expect story_of([home_win(), away_win()], size: 4).outcome() == :open
}

test "a match that's all but won isn't certain" {
  side = each(Side.all)
  story = story_of(List.filled(8, Game { ..home_win(), first_dealer: side }), size: 15)
  expect story.chance(side, 7, story.games[7].size() - 1) == 999 and story.last_chance(side) == 1000
}

test "a match can be won round a game that's unfinished, or that has no deals" {
  story = story_of([game_of([]), home_win(), unfinished(), home_win(), home_win()])
  expect story.outcome() == :won(:home) and story.chance(:home, 4, 4) < 1000
  expect story.game_swing(:home, 0) == 0
}

test "a low point between two games is the end of the earlier" {
  story = story_of([away_win(), home_win(), home_win()])
  expect story.verdict()?.low_point == Spot { game: 0, place: 3 }
}
