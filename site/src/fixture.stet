// Which games make a match.
import time
import ./game { Game, Side }

pub const longest_match = 15

pub type MatchGames = Int where 1 <= it <= longest_match, "must be from 1 to 15"

pub data BadNumber {}

// Reads the games in a match, as they're typed. A blank is none.
pub fn read_match_games(text: Str) -> MatchGames? {
  claim succeeds == (text.is_blank() or (text.trim().parse_digits(10) is some(n) and 1 <= n <= 15))
  claim if succeeds { (result is none) == text.is_blank() }
  claim if succeeds and result is some(games) { text.trim().parse_digits(10) == some(Int(games)) }

  if text.is_blank() { return none }
  number = text.trim().parse_digits(10) else fail BadNumber {}
  some(MatchGames.of(number) else fail BadNumber {})
}

pub data Fixture { season: Text, date: time.Date, home: Text, away: Text }

pub fn Fixture.of(game: Game) -> Fixture {
  Fixture { season: game.season, date: game.date, home: game.home, away: game.away }
}

pub fn Fixture.name(self, side: Side) -> Str {
  match side {
    :home => @home
    :away => @away
  }
}

pub type Match { pub readonly fixture: Fixture, pub readonly games: List<Game> }
  claim 1 <= @games.size <= 15
  claim every game in @games {
    game.season == @fixture.season
      and game.date == @fixture.date
      and game.home == @fixture.home
      and game.away == @fixture.away
  }

// Gathers games into matches, which come in the order of their first games.
pub fn matches_of(games: [Game]) -> List<Match> {
  claim is_permutation(result.flat_map(it => it.games), games)

  // A fixture's games stay as they were entered, and only a sixteenth begins another match.
  claim every fixture: Fixture {
    result.flat_map(it => it.games).filter(game => Fixture.of(game) == fixture)
      == games.filter(game => Fixture.of(game) == fixture)
  }

  claim every later in 0..result.size {
    every earlier in 0..later {
      result[earlier].fixture != result[later].fixture or result[earlier].games.size == 15
    }
  }

  claim every later in 0..result.size {
    every earlier in 0..later {
      appears_before(games, result[earlier].games[0], result[later].games[0])
    }
  }

  var matches = List<Match>(), latest = Map<Fixture, Size>()
  for done, game in games {
    invariant every fixture, index in latest {
      index < matches.size and matches[index].fixture == fixture
    }

    invariant every index, it in matches {
      latest.get(it.fixture) is some(last)
        and (index == last or (index < last and it.games.size == 15))
    }

    invariant is_permutation(matches.flat_map(it => it.games), games[..done])
    invariant every fixture: Fixture {
      matches.flat_map(it => it.games).filter(it => Fixture.of(it) == fixture)
        == games[..done].filter(it => Fixture.of(it) == fixture)
    }

    invariant every it in matches { games[..done].has(it.games[0]) }
    invariant every later in 0..matches.size {
      every earlier in 0..later {
        appears_before(games, matches[earlier].games[0], matches[later].games[0])
      }
    }

    fixture = Fixture.of(game)
    if latest.get(fixture) is some(index) and matches[index].games.size < longest_match {
      spec before = matches
      matches[index].games.push(game)
      proof joins_its_match(before, matches, index, game)
    } else {
      latest[fixture] = matches.size
      matches.push(Match { fixture, games: [game] })
    }
  }

  matches
}

// A game that joins the last match of its fixture comes after all of that fixture's other games.
proof fn joins_its_match(before: [Match], after: [Match], index: Size, game: Game) {
  require index < before.size == after.size and after[index].games == before[index].games + [game]
  require after[..index] == before[..index] and after[index + 1..] == before[index + 1..]
  require every later in before[index + 1..] { later.fixture != Fixture.of(game) }

  spec was = before.flat_map(it => it.games)
  spec now = after.flat_map(it => it.games)
  claim is_permutation(now, was + [game])
  claim every fixture: Fixture {
    now.filter(it => Fixture.of(it) == fixture)
      == (was + [game]).filter(it => Fixture.of(it) == fixture)
  }

  spec head = before[..index].flat_map(it => it.games) + before[index].games
  spec tail = before[index + 1..].flat_map(it => it.games)

  // Both lists are the same round the match that grew.
  proof splits_at(before, index)
  proof splits_at(after, index)
  prove was == head + tail and now == head + [game] + tail
  prove every it in tail { Fixture.of(it) != Fixture.of(game) }
  prove every fixture: Fixture {
    fixture != Fixture.of(game) or tail.filter(it => Fixture.of(it) == fixture) == []
  }
}

proof fn splits_at(matches: [Match], index: Size) {
  require index < matches.size
  claim matches.flat_map(it => it.games)
    == matches[..index].flat_map(it => it.games)
      + matches[index].games
      + matches[index + 1..].flat_map(it => it.games)
}

// However matches are ordered, they have the same games between them.
pub proof fn have_the_same_games(one: [Match], other: [Match]) {
  require is_permutation(one, other)
  claim is_permutation(one.flat_map(it => it.games), other.flat_map(it => it.games))

  prove every game: Game {
    one.flat_map(it => it.games).count_of(game) == other.flat_map(it => it.games).count_of(game)
  } by {
    // A game's count is a sum over the matches, and no order changes a sum.
    permutation_sum(one, other, it => it.games.count_of(game))
    counts_by_match(one, game)
    counts_by_match(other, game)
  }
}

proof fn counts_by_match(matches: [Match], game: Game) {
  claim matches.flat_map(it => it.games).count_of(game)
    == matches.sum(it => it.games.count_of(game))

  if matches.size > 0 { counts_by_match(matches[..matches.size - 1], game) }
}
