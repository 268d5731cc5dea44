// A league's games, as they're saved.
import json { Json }
import ./game { Game }

pub data League is Json { name: Text, games: List<Game> = [] }

// Puts a game in the place of `original`, and returns whether that was there. If it's a new game,
// or another tab has since changed the original, it's added and nothing is overwritten.
pub fn League.put(edit self, take game: Game, original: Game?) -> Bool {
  claim @games.has(old game) and @name == old @name
  claim @games.size == old @games.size + (if result { 0 } else { 1 })
  claim every place, other in old @games { @games[place] == other or original == some(other) }
  claim result == (original is some(wanted) and (old @games).has(wanted))
  claim if not result { @games == old @games + [old game] }
  claim if result {
    any place, replaced in old @games {
      original == some(replaced)
        and @games == (old @games)[..place] + [old game] + (old @games)[place + 1..]
    }
  }

  if original is some(wanted) and @games.find(wanted) is some(place) {
    @games[place] = game
    return true
  }

  @games.push(game)
  false
}

// Returns whether the game was there. If it was entered twice, one of the two stays.
pub fn League.remove(edit self, game: Game) -> Bool {
  claim result == (old @games).has(game)
  claim every other in old @games { other == game or @games.has(other) }
  claim @games.size == old @games.size - (if result { 1 } else { 0 })
  claim @name == old @name
  claim if not result { @games == old @games }
  claim if result {
    any place, removed in old @games {
      removed == game and @games == (old @games)[..place] + (old @games)[place + 1..]
    }
  }

  _ = @games.remove(@games.find(game) else return false)
  true
}

// The games that stay as they are while `original` is corrected. That includes a twin of it.
pub fn League.others(self, original: Game?) -> List<Game> {
  var rest = copy self
  if original is some(game) { _ = rest.remove(game) }
  rest.games
}

// Returns the games by date, but with each season's together, even if two seasons overlap.
pub fn League.in_order(self) -> List<Game> {
  claim is_permutation(result, @games)

  var games = @games.sorted_by(game => game.date)
  seasons = distinct(games.map(game => game.season))
  games.sort_by(game => seasons.find(game.season) else 0)
  games
}

pub fn League.seasons(self) -> List<Text> { distinct(@in_order().map(game => game.season)) }

pub fn League.teams(self) -> List<Text> {
  distinct(@games.map(game => game.home) + @games.map(game => game.away)).sorted()
}

fn distinct(names: [Text]) -> List<Text> {
  var seen = List<Text>()
  for name in names {
    if not seen.has(name) { seen.push(name) }
  }

  seen
}
