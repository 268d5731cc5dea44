// A league's games, as they're saved.
import json { Json }
import ./fixture { Match, MatchGames, have_the_same_games, matches_of }
import ./game { Game }
import ./names { name_key }

// `match_games` has the games in a match, for each season where that isn't blank.
pub data League is Json {
  name: Text,
  games: List<Game> = [],
  match_games: Map<Text, MatchGames> = Map(),
}

// A season's spellings share one number, so it outlasts a respelling, and a file never has two.
pub fn League.games_in_a_match(self, season: Str) -> MatchGames? {
  claim if result is some(games) {
    any name, number in @match_games { name_key(name) == name_key(season) and number == games }
  } else {
    every name, _ in @match_games { name_key(name) != name_key(season) }
  }

  key = name_key(season)
  for name, games in @match_games {
    if name_key(name) == key { return games }
  }

  none
}

pub fn League.set_games_in_a_match(edit self, season: Str, games: MatchGames?) {
  claim @games_in_a_match(season) == games
  claim @games == old @games and @name == old @name
  claim every name, _ in @match_games { name == season or (old @match_games).has(name) }
  claim every name, number in old @match_games {
    name_key(name) == name_key(season) or @match_games.get(name) == some(number)
  }

  @match_games.retain((name, _) => name_key(name) != name_key(season))
  if games is some(number) { @match_games[season] = number }
}

// Which of a league's games is meant. Games that are alike are told apart by `twin`, which is how
// many of them were entered before this one.
pub data Entry { game: Game, twin: Size }

// If another tab has left too few of the entry's twins, the last is meant.
pub fn League.place_of(self, entry: Entry) -> Size? {
  claim (result is none) == not @games.has(entry.game)
  claim if result is some(place) { @has_entry_at(place, entry) }

  var found: Size? = none, seen = 0
  for place, other in @games {
    if other != entry.game { continue }
    if seen == entry.twin { return place }
    (found, seen) = (place, seen + 1)
  }

  found
}

spec fn League.has_entry_at(self, place: Int, entry: Entry) -> Bool {
  0 <= place < @games.size
    and @games[place] == entry.game
    and @games[..place].count(it => it == entry.game)
      == min(entry.twin, @games.count(it => it == entry.game) - 1)
}

// The entry that a game would be, once it had been put in the place of `original`.
pub fn League.entry_if_put(self, game: Game, original: Entry?) -> Entry {
  place = if original is some(wanted) { @place_of(wanted) } else { none }
  Entry { game, twin: @games[..place else @games.size].count(other => other == game) }
}

// Puts a game in the place of `original`, and returns whether that was there. If it's a new game,
// or another tab has since changed the original, it's added and nothing is overwritten.
pub fn League.put(edit self, take game: Game, original: Entry?) -> Bool {
  claim @name == old @name and @match_games == old @match_games
  claim result == (original is some(wanted) and (old @games).has(wanted.game))
  claim if not result { @games == old @games + [old game] }
  claim if result {
    original is some(wanted) and any place, _ in old @games {
      (old self).has_entry_at(place, wanted)
        and @games == (old @games)[..place] + [old game] + (old @games)[place + 1..]
    }
  }

  if original is some(wanted) and @place_of(wanted) is some(place) {
    @games[place] = game
    return true
  }

  @games.push(game)
  false
}

// Returns whether the game was there. If it was entered twice, one of the two stays.
pub fn League.remove(edit self, entry: Entry) -> Bool {
  claim @name == old @name and @match_games == old @match_games
  claim result == (old @games).has(entry.game)
  claim if not result { @games == old @games }
  claim if result {
    any place, _ in old @games {
      (old self).has_entry_at(place, entry)
        and @games == (old @games)[..place] + (old @games)[place + 1..]
    }
  }

  _ = @games.remove(@place_of(entry) else return false)
  true
}

// No other season's match comes between two matches of a season.
spec fn keeps_seasons_together(matches: [Match]) -> Bool {
  every later in 0..matches.size {
    every earlier in 0..later {
      matches[earlier].fixture.season != matches[later].fixture.season
        or every between in earlier..later {
          matches[between].fixture.season == matches[later].fixture.season
        }
    }
  }
}

spec fn is_by_date_within_seasons(matches: [Match]) -> Bool {
  every later in 0..matches.size {
    every earlier in 0..later {
      matches[earlier].fixture.season != matches[later].fixture.season
        or matches[earlier].fixture.date <= matches[later].fixture.date
    }
  }
}

// No match is told after a season that hadn't begun when it was played.
spec fn has_seasons_as_they_began(matches: [Match]) -> Bool {
  every later in 0..matches.size {
    every earlier in 0..later {
      any opener in matches {
        opener.fixture.season == matches[earlier].fixture.season
          and opener.fixture.date <= matches[later].fixture.date
      }
    }
  }
}

spec fn keeps_each_night_as_entered(matches: [Match], entered: [Match]) -> Bool {
  every later in 0..matches.size {
    every earlier in 0..later {
      matches[earlier].fixture.season != matches[later].fixture.season
        or matches[earlier].fixture.date != matches[later].fixture.date
        or appears_before(entered, matches[earlier], matches[later])
    }
  }
}

// Returns the matches by date, but with each season's together, even if two seasons overlap.
pub fn League.in_order(self) -> List<Match> {
  claim is_permutation(result, matches_of(@games))
  claim is_permutation(result.flat_map(it => it.games), @games)
  claim keeps_seasons_together(result)
  claim is_by_date_within_seasons(result)
  claim has_seasons_as_they_began(result)
  claim keeps_each_night_as_entered(result, matches_of(@games))

  var matches = matches_of(@games).sorted_by(it => it.fixture.date)
  spec by_date = matches
  spec names = matches.map(it => it.fixture.season)
  seasons = distinct(matches.map(it => it.fixture.season))
  matches.sort_by(it => seasons.find(it.fixture.season) else 0)

  // A season's first place in `by_date` is its opening match, and the seasons go by those places.
  prove every it in matches { names.has(it.fixture.season) and by_date.has(it) }
  prove every later in 0..matches.size {
    every earlier in 0..later {
      (names.find(matches[earlier].fixture.season) else 0)
        <= (names.find(matches[later].fixture.season) else 0)
    }
  }

  prove every it in matches {
    spec opener = by_date[names.find(it.fixture.season) else 0]
    opener.fixture.season == it.fixture.season
      and opener.fixture.date <= it.fixture.date
      and matches.has(opener)
  }

  prove every later in 0..matches.size {
    every earlier in 0..later {
      by_date[names.find(matches[earlier].fixture.season) else 0].fixture.date
        <= matches[later].fixture.date
    }
  }

  // This is shown here, before the steps below give the search more to look through.
  prove has_seasons_as_they_began(matches)

  // Each sort leaves the matches that it can't tell apart in the order that they had.
  prove every later in 0..matches.size {
    every earlier in 0..later {
      if matches[earlier].fixture.season == matches[later].fixture.season {
        appears_before(by_date, matches[earlier], matches[later])
      }
    }
  }

  prove every later in 0..by_date.size {
    every earlier in 0..later {
      if by_date[earlier].fixture.date == by_date[later].fixture.date {
        appears_before(matches_of(@games), by_date[earlier], by_date[later])
      }
    }
  }

  proof have_the_same_games(matches, matches_of(@games))
  matches
}

pub fn League.seasons(self) -> List<Text> { distinct(@in_order().map(it => it.fixture.season)) }

pub fn League.teams(self) -> List<Text> {
  claim every game in @games { result.has(game.home) and result.has(game.away) }
  claim every team in result {
    any game in @games { game.home == team or game.away == team }
  }

  claim result.all_distinct(team => team)

  distinct(@games.map(game => game.home) + @games.map(game => game.away)).sorted()
}

// Returns each name once, in the order in which they first come.
fn distinct(names: [Text]) -> List<Text> {
  claim every name in names { result.has(name) }
  claim every name in result { names.has(name) }
  claim every later in 0..result.size {
    every earlier in 0..later {
      (names.find(result[earlier]) else 0) < (names.find(result[later]) else 0)
    }
  }

  var seen = List<Text>()
  for name in names {
    if not seen.has(name) { seen.push(name) }
  }

  seen
}
