// A season's two tables.
import ./game { Side }
import ./match_story { MatchStory, Outcome }
import ./names { name_key }

pub data TeamLine {
  team: Text,
  won: Int = 0,
  drawn: Int = 0,
  lost: Int = 0,
  games_for: Int = 0,
  games_against: Int = 0,
}

pub fn TeamLine.played(self) -> Int { @won + @drawn + @lost }

pub fn TeamLine.points(self) -> Int { 2 * @won + @drawn }

pub fn TeamLine.difference(self) -> Int { @games_for - @games_against }

fn one_if(condition: Bool) -> Int { if condition { 1 } else { 0 } }

// What one match brings one of its sides.
fn line_of(story: MatchStory, side: Side) -> TeamLine {
  outcome = story.outcome()
  TeamLine {
    team: story.fixture.name(side),
    won: one_if(outcome == :won(side)),
    drawn: one_if(outcome == :drawn),
    lost: one_if(outcome == :won(side.other())),
    games_for: story.wins(side),
    games_against: story.wins(side.other()),
  }
}

// Returns a line for each team in the season's matches, in the table's order.
pub fn team_table(stories: [MatchStory], season: Str) -> List<TeamLine> {
  var lines = Map<Text, TeamLine>()
  for story in stories {
    if story.fixture.season != season { continue }
    for side in Side.all {
      more = line_of(story, side)
      edit line = lines.get_or_insert(more.team, TeamLine { team: more.team })
      line.won += more.won
      line.drawn += more.drawn
      line.lost += more.lost
      line.games_for += more.games_for
      line.games_against += more.games_against
    }
  }

  lines.values().sorted_by(it => (-it.points(), -it.difference(), name_key(it.team)))
}

pub data PlayerLine { player: Text, team: Text, won: Int = 0, lost: Int = 0, swing: Int = 0 }

// Returns a line for each player that the season's games name, greatest total match swing first.
pub fn player_table(stories: [MatchStory], season: Str) -> List<PlayerLine> {
  claim every later in 1..result.size { result[later - 1].swing >= result[later].swing }

  var lines = Map<(Text, Text), PlayerLine>()
  for story in stories {
    if story.fixture.season != season { continue }
    for number, told in story.games {
      for side in Side.all {
        player = told.game.player(side) else continue
        team: Text = told.game.name(side)
        edit line = lines.get_or_insert((team, copy player), PlayerLine { player, team })
        line.won += one_if(told.race.winner() == some(side))
        line.lost += one_if(told.race.winner() == some(side.other()))
        line.swing += story.game_swing(side, number)
      }
    }
  }

  lines.values().sorted_by(it => (-it.swing, name_key(it.player), name_key(it.team)))
}
