// Which games make a match.
import time
import ./game { Game, Side }

pub const longest_match = 15

pub type MatchGames = Int where 1 <= it <= longest_match, "must be from 1 to 15"

pub data BadNumber {}

// Reads the games in a match, as they're typed. A blank is none.
pub fn read_match_games(text: Str) -> MatchGames? {
  claim succeeds == (text.is_blank() or (text.trim().parse_digits(10) is some(n) and 1 <= n <= 15))
  claim if succeeds { (result is none) == text.is_blank() }
  claim if succeeds and result is some(games) { text.trim().parse_digits(10) == some(Int(games)) }

  if text.is_blank() { return none }
  number = text.trim().parse_digits(10) else fail BadNumber {}
  some(MatchGames.of(number) else fail BadNumber {})
}

pub data Fixture { season: Text, date: time.Date, home: Text, away: Text }

pub fn Fixture.of(game: Game) -> Fixture {
  Fixture { season: game.season, date: game.date, home: game.home, away: game.away }
}

pub fn Fixture.name(self, side: Side) -> Str {
  match side {
    :home => @home
    :away => @away
  }
}

pub type Match { pub readonly fixture: Fixture, pub readonly games: List<Game> }
  claim 1 <= @games.size <= 15
  claim every game in @games {
    game.season == @fixture.season
      and game.date == @fixture.date
      and game.home == @fixture.home
      and game.away == @fixture.away
  }

// Gathers games into matches, which come in the order of their first games.
pub fn matches_of(games: [Game]) -> List<Match> {
  claim is_permutation(result.flat_map(it => it.games), games)

  // A fixture's games stay as they were entered, and only a sixteenth begins another match.
  claim every fixture: Fixture {
    result.flat_map(it => it.games).filter(game => Fixture.of(game) == fixture)
      == games.filter(game => Fixture.of(game) == fixture)
  }

  claim every later in 0..result.size {
    every earlier in 0..later {
      result[earlier].fixture != result[later].fixture or result[earlier].games.size == 15
    }
  }

  claim every later in 0..result.size {
    every earlier in 0..later {
      appears_before(games, result[earlier].games[0], result[later].games[0])
    }
  }

  var matches = List<Match>(), latest = Map<Fixture, Size>()
  for game in games {
    fixture = Fixture.of(game)
    if latest.get(fixture) is some(index) and matches[index].games.size < longest_match {
      matches[index].games.push(game)
    } else {
      latest[fixture] = matches.size
      matches.push(Match { fixture, games: [game] })
    }
  }

  matches
}
