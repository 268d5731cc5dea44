// What's kept in the browser.
import json { Json }
import ./fixture { MatchGames }
import ./game { Game }
import ./league { Entry, League }
import ./sample { sample_league }

// The sample stands in until a league has been saved. It's still the sample after it's been edited.
pub data Saved is Json { league: League? = none, is_sample: Bool = false, revision: Int = 0 }

data Numbered is Json { revision: Int = 0 }

// This can be read even where the league can't.
pub fn revision_of(text: Text?) -> Int {
  json.try_decode<Numbered>(text else return 0)?.revision else 0
}

// Makes a change, and numbers it after `latest`. If that isn't known, this may be a league that a
// crash has set back, so its number stays as it is and it can't overtake the file.
pub fn Saved.revise<R>(edit self, latest: Int?, make_change: pure fn(edit Saved) -> R) -> R {
  claim if latest is some(known) { @revision > known and @revision > old @revision }
  claim if latest is none { @revision == old @revision }

  next = if latest is some(known) { max(@revision, known) + 1 } else { @revision }
  answer = make_change(edit self)
  @revision = next
  answer
}

// Returns whether the game took the place of `original`.
pub fn Saved.put(edit self, game: Game, original: Entry?) -> Bool {
  claim @league is some(now) and now.games.has(game)
  claim if old @league is some(was) and @league is some(now) {
    keeps_games(was, now, original?.game)
  }

  @change(league => league.put(game, original))
}

// Returns whether the game was there.
pub fn Saved.remove(edit self, entry: Entry) -> Bool {
  claim if old @league is some(was) { @league is some(now) and keeps_games(was, now, entry.game) }
  claim if old @league is some(was) and @league is some(now) {
    result == was.games.has(entry.game)
      and now.games.size == was.games.size - (if result { 1 } else { 0 })
  }

  @change(league => league.remove(entry))
}

pub fn Saved.rename(edit self, name: Str) {
  claim if old @league is some(was) {
    @league is some(now) and now.games == was.games and now.name == name
  }

  @change(league => league.name = name)
}

pub fn Saved.set_games_in_a_match(edit self, season: Str, games: MatchGames?) {
  claim @league is some(now) and now.games_in_a_match(season) == games
  claim if old @league is some(was) { @league is some(now) and now.games == was.games }

  @change(league => league.set_games_in_a_match(season, games))
}

spec fn keeps_games(was: League, now: League, but: Game?) -> Bool {
  every game in was.games { now.games.has(game) or but == some(game) }
}

fn Saved.change<R>(edit self, make_change: fn(edit League) -> R) -> R {
  claim @league is not none
  claim @is_sample == (old @is_sample or old @league is none)

  if @league is none { @is_sample = true }
  var league = @league.take() else sample_league
  answer = make_change(edit league)
  @league = league
  answer
}
