// A season's two tables.
import ./game { Side }
import ./match_story { MatchStory, Outcome }
import ./names { name_key }
import ./story { Story }

pub data TeamLine {
  team: Text,
  won: Int = 0,
  drawn: Int = 0,
  lost: Int = 0,
  games_for: Int = 0,
  games_against: Int = 0,
}

pub fn TeamLine.played(self) -> Int { @won + @drawn + @lost }

pub fn TeamLine.points(self) -> Int { 2 * @won + @drawn }

pub fn TeamLine.difference(self) -> Int { @games_for - @games_against }

fn one_if(condition: Bool) -> Int {
  if condition { 1 } else { 0 }
}

// What one match brings one of its sides.
fn line_of(story: MatchStory, side: Side) -> TeamLine {
  outcome = story.outcome()
  TeamLine {
    team: story.fixture.name(side),
    won: one_if(outcome == :won(side)),
    drawn: one_if(outcome == :drawn),
    lost: one_if(outcome == :won(side.other())),
    games_for: story.wins(side),
    games_against: story.wins(side.other()),
  }
}

type Column = won | drawn | lost | games_for | games_against

spec fn TeamLine.of(self, column: Column) -> Int {
  match column {
    :won => @won
    :drawn => @drawn
    :lost => @lost
    :games_for => @games_for
    :games_against => @games_against
  }
}

// What a side has earned from a match, by the rules.
spec fn earned(story: MatchStory, side: Side, column: Column) -> Int {
  match column {
    :won => if story.outcome() == :won(side) { 1 } else { 0 }
    :drawn => if story.outcome() == :drawn { 1 } else { 0 }
    :lost => if story.outcome() == :won(side.other()) { 1 } else { 0 }
    :games_for => story.wins(side)
    :games_against => story.wins(side.other())
  }
}

spec fn earned_by(team: Str, story: MatchStory, season: Str, column: Column) -> Int {
  if story.fixture.season != season { return 0 }
  (if story.fixture.home == team { earned(story, :home, column) } else { 0 })
    + (if story.fixture.away == team { earned(story, :away, column) } else { 0 })
}

spec fn earned_in(story: MatchStory, season: Str, column: Column) -> Int {
  if story.fixture.season != season { return 0 }
  earned(story, :home, column) + earned(story, :away, column)
}

spec fn plays_in(team: Str, story: MatchStory, season: Str) -> Bool {
  story.fixture.season == season and (story.fixture.home == team or story.fixture.away == team)
}

// Returns a line for each team in the season's matches, in the table's order.
pub fn team_table(stories: [MatchStory], season: Str) -> List<TeamLine> {
  claim result.all_distinct(line => line.team)
  claim every team: Text {
    (any line in result { line.team == team }) == (any it in stories { plays_in(team, it, season) })
  }

  claim every line in result {
    every column: Column {
      line.of(column) == stories.sum(story => earned_by(line.team, story, season, column))
    }
  }

  claim every column: Column {
    result.sum(line => line.of(column)) == stories.sum(story => earned_in(story, season, column))
  }

  claim every later in 1..result.size {
    spec (above, below) = (result[later - 1], result[later])
    (2 * above.won + above.drawn, above.games_for - above.games_against)
      >= (2 * below.won + below.drawn, below.games_for - below.games_against)
  }

  var lines = Map<Text, TeamLine>()
  for done, story in stories {
    invariant every team, line in lines { line.team == team }
    invariant every team: Text {
      lines.has(team) == (any it in stories[..done] { plays_in(team, it, season) })
    }

    invariant every team: Text {
      every column: Column {
        entry(lines, team, column) == stories[..done].sum(it => earned_by(team, it, season, column))
      }
    }

    invariant every column: Column {
      lines.values().sum(line => line.of(column))
        == stories[..done].sum(it => earned_in(it, season, column))
    }

    if story.fixture.season != season { continue }
    add(edit lines, line_of(story, :home))
    add(edit lines, line_of(story, :away))
  }

  lines.values().sorted_by(it => (-it.points(), -it.difference(), name_key(it.team)))
}

spec fn entry(lines: Map<Text, TeamLine>, team: Text, column: Column) -> Int {
  lines.get(team)?.of(column) else 0
}

fn add(edit lines: Map<Text, TeamLine>, more: TeamLine) {
  claim every team: Text {
    lines.has(team) == ((old lines).has(team) or team == more.team)
  }

  claim every team, line in lines { line.team == ((old lines).get(team)?.team else team) }
  claim every team: Text {
    every column: Column {
      entry(lines, team, column)
        == entry(old lines, team, column) + (if team == more.team { more.of(column) } else { 0 })
    }
  }

  claim every column: Column {
    lines.values().sum(line => line.of(column))
      == (old lines).values().sum(line => line.of(column)) + more.of(column)
  }

  edit line = lines.get_or_insert(more.team, TeamLine { team: more.team })
  line.won += more.won
  line.drawn += more.drawn
  line.lost += more.lost
  line.games_for += more.games_for
  line.games_against += more.games_against
}

// Each finished game is for one side and against the other. A match that's won or drawn is played
// by both and shares out two points, and an open one shares out none.
pub proof fn each_result_counts_once(story: MatchStory) {
  spec season = story.fixture.season
  spec finished = story.games.count(it => it.race.winner() is not none)
  claim earned_in(story, season, :games_for) == finished
  claim earned_in(story, season, :games_against) == finished
  claim earned_in(story, season, :won) == earned_in(story, season, :lost)
  claim 2 * earned_in(story, season, :won) + earned_in(story, season, :drawn)
    == (if story.outcome() == :open { 0 } else { 2 })
}

pub data PlayerLine {
  player: Text,
  team: Text,
  won: Int = 0,
  lost: Int = 0,
  swing: Int = 0,
  points: Int = 0,
  hands: List<Int> = [],
}

// In tenths of a point, as it's shown, with a half rounded up.
pub fn PlayerLine.average_hand(self) -> Int? {
  claim (result is none) == (@hands.size == 0)
  claim if result is some(tenths) {
    (2 * tenths - 1) * @hands.size <= 20 * @hands.sum() < (2 * tenths + 1) * @hands.size
  }

  if @hands.is_empty() { return none }
  (20 * @hands.sum() + @hands.size).floor_div(2 * @hands.size)
}

pub fn PlayerLine.best_hand(self) -> Int? {
  claim (result is none) == (@hands.size == 0)
  claim if result is some(best) {
    @hands.has(best) and every hand in @hands { hand <= best }
  }

  @hands.max()
}

// A team, and the name of one of its players.
type Who = (Text, Text)

spec fn is_on(side: Side, who: Who, told: Story) -> Bool {
  told.game.name(side) == who.0 and told.game.player(side) == some(who.1)
}

spec fn is_in(who: Who, told: Story) -> Bool { is_on(:home, who, told) or is_on(:away, who, told) }

spec fn points_of(who: Who, told: Story) -> Int {
  (if is_on(:home, who, told) { told.race.final_score().home } else { 0 })
    + (if is_on(:away, who, told) { told.race.final_score().away } else { 0 })
}

spec fn hands_of(who: Who, told: Story) -> [Int] {
  (if is_on(:home, who, told) { told.race.hands_before(:home, told.size()) } else { [] })
    + (if is_on(:away, who, told) { told.race.hands_before(:away, told.size()) } else { [] })
}

spec fn games_in(stories: [MatchStory], season: Str) -> [Story] {
  stories.filter(story => story.fixture.season == season).flat_map(story => story.games)
}

// Whether there's a line for just the players in these games, with just what each of them pegged.
spec fn are_totals_of(lines: Map<Who, PlayerLine>, games: [Story]) -> Bool {
  every who: Who {
    lines.has(who) == games.any(told => is_in(who, told))
      and (lines.get(who)?.points else 0) == games.sum(told => points_of(who, told))
      and hands_in(lines, who) == games.flat_map(told => hands_of(who, told))
  }
}

spec fn hands_in(lines: Map<Who, PlayerLine>, who: Who) -> [Int] {
  if lines.get(who) is some(line) { line.hands } else { [] }
}

// Returns a line for each player that the season's games name, greatest total match swing first.
pub fn player_table(stories: [MatchStory], season: Str) -> List<PlayerLine> {
  spec games = games_in(stories, season)
  claim result.all_distinct(line => (line.team, line.player))
  claim every who: Who {
    (any line in result { (line.team, line.player) == who }) == games.any(told => is_in(who, told))
  }

  claim every line in result {
    line.points == games.sum(told => points_of((line.team, line.player), told))
      and line.hands == games.flat_map(told => hands_of((line.team, line.player), told))
  }

  claim every later in 1..result.size { result[later - 1].swing >= result[later].swing }

  var lines = Map<Who, PlayerLine>()
  for done, story in stories {
    invariant every who, line in lines { (line.team, line.player) == who }
    invariant are_totals_of(lines, games_in(stories[..done], season))

    if story.fixture.season != season { continue }
    for number in 0..story.games.size {
      invariant every who, line in lines { (line.team, line.player) == who }
      invariant are_totals_of(lines, games_in(stories[..done], season) + story.games[..number])

      add_game(edit lines, story, number, :home)
      add_game(edit lines, story, number, :away)
    }
  }

  lines.values().sorted_by(it => (-it.swing, name_key(it.player), name_key(it.team)))
}

fn add_game(edit lines: Map<Who, PlayerLine>, story: MatchStory, number: Size, side: Side) {
  told = story.games[number]
  player = told.game.player(side) else return
  team: Text = told.game.name(side)
  edit line = lines.get_or_insert((team, copy player), PlayerLine { player, team })
  line.won += one_if(told.race.winner() == some(side))
  line.lost += one_if(told.race.winner() == some(side.other()))
  line.swing += story.game_swing(side, number)
  line.points += told.race.final_score().of(side)
  line.hands += told.race.hands(side)
}
