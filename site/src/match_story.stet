// One match's result, and its winning chances, count by count.
import ./account { Tally }
import ./fixture { Fixture, Match, MatchGames }
import ./game { Kind, Side }
import ./odds { Odds }
import ./prospects { Prospects }
import ./race { Race }
import ./story { Chance, Story, certain }

pub type Outcome = won(Side) | drawn | open

fn wins(games: [Story], side: Side) -> Int {
  games.count(story => story.race.winner() == some(side))
}

proof fn wins_are_finished_games(games: [Story]) {
  claim wins(games, :home) + wins(games, :away) == games.count(it => it.race.winner() is not none)

  if games.size > 0 { wins_are_finished_games(games[..games.size - 1]) }
}

// Whether a side has won more than half of `size` games, after this many of one game's counts.
fn has_won(side: Side, size: Int, games: [Story], game: Size, counted: Size) -> Bool {
  race = games[game].race
  is_out = race.scores[counted].of(side) == race.target
  2 * (wins(games[..game], side) + (if is_out { 1 } else { 0 })) > size
}

// `size` is how many games the match has, and `games` are those that have been entered.
// `chances[g][n]` is the home side's chance of the match after n counts of game g.
pub type MatchStory {
  pub readonly fixture: Fixture,
  pub readonly size: MatchGames,
  pub readonly games: List<Story>,
  chances: List<List<Chance>>,
}
  claim 1 <= @games.size <= @size and @chances.size == @games.size
  claim every story in @games { Fixture.of(story.game) == @fixture }
  claim every game, story in @games { @chances[game].size == story.size() + 1 }
  // Nothing happens between two games.
  claim every game in 1..@games.size {
    @chances[game][0] == @chances[game - 1][@games[game - 1].size()]
  }
  // A win is certain from the instant that the match is won, and never before.
  claim every game, chances in @chances {
    every n, chance in chances {
      (chance == certain) == has_won(:home, @size, @games, game, n)
        and (chance == 0) == has_won(:away, @size, @games, game, n)
    }
  }

pub fn MatchStory.new(played: Match, set_size: MatchGames?, odds: Odds) -> MatchStory {
  claim result.fixture == played.fixture
  claim result.size == max(played.games.size, set_size else 0)
  claim result.games.map(story => story.game) == played.games
  claim every story in result.games { story.race == Race(story.game.counts(), story.game.target) }

  games = played.games.map(game => Story(game, odds))
  size = max(games.size, set_size else 0)
  var chances = List<List<Chance>>()
  for game in 0..games.size {
    invariant chances.size == game
      and every earlier, during in chances { is_certain_once_won(during, size, games, earlier) }

    var during = chances_during(games, size, game)

    // A game opens where the one before it left off.
    if game > 0 { during[0] = chances[game - 1][games[game - 1].size()] }
    chances.push(during)
  }

  MatchStory { fixture: played.fixture, size, games, chances }
}

spec fn is_certain_once_won(chances: [Chance], size: Int, games: [Story], game: Size) -> Bool {
  chances.size == games[game].size() + 1 and every n, chance in chances {
    (chance == certain) == has_won(:home, size, games, game, n)
      and (chance == 0) == has_won(:away, size, games, game, n)
  }
}

fn chances_during(games: [Story], size: Int, game: Size) -> List<Chance> {
  require game < games.size <= size
  claim is_certain_once_won(result, size, games, game)

  proof wins_are_finished_games(games[..game])

  prospects = Prospects(
    games[..game].map(story => story.chance(:home, story.size()))
      + games[game + 1..].map(story => story.chance(:home, 0))
      + List.filled(size - games.size, Chance(certain / 2))
  )

  List.filled_by(games[game].size() + 1, counted => {
    if has_won(:home, size, games, game, counted) { return certain }
    if has_won(:away, size, games, game, counted) { return 0 }
    prospects.at(games[game].chance(:home, counted)).clamp(1, certain - 1)
  })
}

pub fn MatchStory.wins(self, side: Side) -> Int { wins(@games, side) }

pub fn MatchStory.outcome(self) -> Outcome {
  claim every side: Side { (result == :won(side)) == (2 * @wins(side) > @size) }
  claim (result == :drawn)
    == (@games.size == @size
      and @games.all(story => story.race.winner() is not none)
      and @wins(:home) == @wins(:away))

  proof wins_are_finished_games(@games)
  (home, away) = (@wins(:home), @wins(:away))
  if 2 * home > @size { return :won(:home) }
  if 2 * away > @size { return :won(:away) }
  if home + away == @size { :drawn } else { :open }
}

pub fn MatchStory.chance(self, side: Side, game: Size, counted: Size) -> Chance {
  if side == :home { @chances[game][counted] } else { certain - @chances[game][counted] }
}

pub fn MatchStory.last_chance(self, side: Side) -> Chance {
  last = @games.size - 1
  @chance(side, last, @games[last].size())
}

// What the count at this place in a game did to a side's chance of the match.
pub fn MatchStory.swing(self, side: Side, game: Size, place: Size) -> Int {
  @chance(side, game, place + 1) - @chance(side, game, place)
}

// What a whole game did to it.
pub fn MatchStory.game_swing(self, side: Side, game: Size) -> Int {
  @chance(side, game, @games[game].size()) - @chance(side, game, 0)
}

pub fn MatchStory.swings_by_kind(self, side: Side) -> Tally {
  claim result.total() == @last_chance(side) - @chance(side, 0, 0)
  claim every kind: Kind { result.of(kind) == @swings_before(kind, side, @games.size) }

  var tally = Tally {}
  for game, story in @games {
    invariant tally.total() + @chance(side, 0, 0)
      == (if game < @games.size { @chance(side, game, 0) } else { @last_chance(side) })
    invariant every kind: Kind { tally.of(kind) == @swings_before(kind, side, game) }

    spec before = tally
    for place, count in story.race.counts {
      invariant tally.total() + @chance(side, 0, 0) == @chance(side, game, place)
      invariant every kind: Kind {
        tally.of(kind) == before.of(kind) + @swings_of(kind, side, game, place)
      }

      tally.add(count.part.kind, @swing(side, game, place))
    }
  }

  tally
}

// What one kind of points did to a side's chance of the match, in a game's first counts.
spec fn MatchStory.swings_of(self, kind: Kind, side: Side, game: Int, counted: Int) -> Int {
  if not (0 <= game < @games.size and counted <= @games[game].size()) { return 0 }
  range_list(0, counted).sum(place => {
    if @games[game].race.counts[place].part.kind == kind { @swing(side, game, place) } else { 0 }
  })
}

// The same, over the first games.
spec fn MatchStory.swings_before(self, kind: Kind, side: Side, games: Int) -> Int {
  range_list(0, games).sum(game => @swings_of(kind, side, game, @games[game].size()))
}

spec fn MatchStory.swings_of_games(self, side: Side, games: Int) -> Int {
  range_list(0, games).sum(game => @game_swing(side, game))
}

// The first games' swings come to the whole change in chance by their end.
pub proof fn game_swings_add_up(story: MatchStory, side: Side, last: Size) {
  require last < story.games.size
  claim story.swings_of_games(side, last + 1)
    == story.chance(side, last, story.games[last].size()) - story.chance(side, 0, 0)

  if last > 0 { game_swings_add_up(story, side, last - 1) }
}

// Once a side has won more than half of the games, no count in a later one is a swing.
pub proof fn later_games_add_nothing(story: MatchStory, winner: Side, game: Size, counted: Size) {
  require game < story.games.size and counted <= story.games[game].size()
  require 2 * wins(story.games[..game], winner) > story.size
  claim story.chance(winner, game, counted) == 1000
  claim story.chance(winner.other(), game, counted) == 0
}

// A match ends as a certain win just if it's given as won.
pub proof fn the_chance_agrees_with_the_result(story: MatchStory, side: Side) {
  claim (story.last_chance(side) == 1000) == (story.outcome() == :won(side))
}

// A game of the match, and a number of its counts or the place of one.
pub data Spot { game: Size, place: Size }

// Where a won match turned, and how near its winner came to losing it.
pub data MatchVerdict { winner: Side, turning_point: Spot, low_point: Spot, lowest: Chance }

spec fn is_before(game: Int, place: Int, spot: Spot) -> Bool {
  game < spot.game or (game == spot.game and place < spot.place)
}

// Whether no count that's before `end` did more for the side, and no earlier one did as much.
spec fn MatchStory.did_most(self, side: Side, spot: Spot, end: Spot) -> Bool {
  turn = @swing(side, spot.game, spot.place)
  spot.game < @games.size
    and spot.place < @games[spot.game].size()
    and every game, story in @games {
      every place in 0..story.size() {
        (if is_before(game, place, end) { @swing(side, game, place) <= turn })
          and (if is_before(game, place, spot) { @swing(side, game, place) < turn })
      }
    }
}

// Whether the side's chance was never less before `end`, and never as low earlier.
spec fn MatchStory.was_least(self, side: Side, spot: Spot, end: Spot) -> Bool {
  lowest = @chance(side, spot.game, spot.place)
  spot.game < @games.size
    and spot.place <= @games[spot.game].size()
    and every game, story in @games {
      every place in 0..=story.size() {
        (if is_before(game, place, end) { lowest <= @chance(side, game, place) })
          and (if is_before(game, place, spot) { lowest < @chance(side, game, place) })
      }
    }
}

pub fn MatchStory.verdict(self) -> MatchVerdict? {
  claim every side: Side { (result?.winner == some(side)) == (@outcome() == :won(side)) }
  claim if result is some(verdict) {
    spec end = Spot { game: @games.size, place: 0 }
    @did_most(verdict.winner, verdict.turning_point, end)
      and @was_least(verdict.winner, verdict.low_point, end)
      and verdict.lowest == @chance(verdict.winner, verdict.low_point.game, verdict.low_point.place)
  }

  :won(winner) = @outcome() else return none
  low_point = @low_point(winner)
  MatchVerdict {
    winner,
    turning_point: @turning_point(winner) else panic("a match isn't won without a count"),
    low_point,
    lowest: @chance(winner, low_point.game, low_point.place),
  }
}

spec fn MatchStory.is_best_so_far(self, side: Side, best: Spot?, end: Spot) -> Bool {
  if best is some(spot) { return @did_most(side, spot, end) }
  end.place == 0 and every game in 0..end.game { @games[game].size() == 0 }
}

fn MatchStory.turning_point(self, side: Side) -> Spot? {
  claim if result is some(spot) { @did_most(side, spot, Spot { game: @games.size, place: 0 }) }

  var best: Spot? = none
  for game, story in @games {
    for place in 0..story.size() {
      invariant @is_best_so_far(side, best, Spot { game, place })

      if best is some(spot) and @swing(side, game, place) <= @swing(side, spot.game, spot.place) {
        continue
      }

      best = Spot { game, place }
    }
  }

  best
}

fn MatchStory.low_point(self, side: Side) -> Spot {
  claim @was_least(side, result, Spot { game: @games.size, place: 0 })

  var low = Spot { game: 0, place: 0 }
  for game, story in @games {
    invariant @was_least(side, low, Spot { game, place: 0 })

    for place in 0..=story.size() {
      invariant @was_least(side, low, Spot { game, place })

      if @chance(side, game, place) < @chance(side, low.game, low.place) {
        low = Spot { game, place }
      }
    }
  }

  low
}
