// Which spellings are one name, and which of them a league keeps.
import unicode
import ./game { Game, Side }

// Any run of spaces becomes one plain space, since a pasted name may have tabs or no-break spaces.
pub fn tidy(name: Str) -> Text {
  var spaced = ""
  for letter in unicode.trim(name).chars {
    spaced.push_char(if letter.is_space() { ' ' } else { letter })
  }

  spaced.split(' ').list().filter(word => word != "").join(" ")
}

// Two names are one team, season or player if this is the same for both.
pub fn name_key(name: Str) -> Text { unicode.name_key(with_plain_marks(tidy(name))) }

// Phones and word processors put curly apostrophes and long dashes in place of the plain ones.
pub fn with_plain_marks(name: Str) -> Text {
  name.replace("‘", "'").replace("’", "'").replace("–", "-").replace("—", "-")
}

pub fn differ_just_in_marks(one: Str, other: Str) -> Bool {
  name_key(one) == name_key(other) and unicode.name_key(tidy(one)) != unicode.name_key(tidy(other))
}

// The spellings in a league's games. `original` is the game that's being corrected, if any is.
pub data Spellings { games: [Game], original: Game? = none }

pub fn Spellings.season(self, typed: Str) -> Text {
  @spelled(typed, games => games.map(game => game.season))
}

// Two sides that are one team come out in one spelling, even if the league doesn't have it yet.
pub fn Spellings.sides(self, home: Str, away: Str) -> (Text, Text) {
  first = @spelled(home, sides_in)
  if name_key(away) == name_key(first) { (first, first) } else { (first, @spelled(away, sides_in)) }
}

pub fn Spellings.player(self, typed: Str, team: Str) -> Text? {
  if typed.is_blank() { none } else { @spelled(typed, games => players_of(team, games)) }
}

// A name takes the spelling that the league had first. But a correction may respell a name that no
// other game has.
fn Spellings.spelled(self, typed: Str, names_in: fn([Game]) -> List<Text>) -> Text {
  claim result == tidy(typed) or name_key(result) == name_key(typed)

  first = first_alike(typed, names_in(@games)) else return tidy(typed)
  if @original is some(game) and @games.find(game) is some(place) {
    in_others = names_in(@games[..place]) + names_in(@games[place + 1..])
    if first_alike(typed, in_others) is none { return tidy(typed) }
  }

  first
}

// The players to suggest for a side, however its name has been typed.
pub fn known_players(typed_team: Str, games: [Game]) -> List<Text> {
  team = first_alike(typed_team, sides_in(games)) else return []
  players_of(team, games).sorted_by(player => name_key(player))
}

fn first_alike(typed: Str, names: [Text]) -> Text? {
  claim if result is some(name) { name_key(name) == name_key(typed) }

  key = name_key(typed)

  // A key is slow to make, and a league has few names many times over.
  var tried = Set<Text>()
  for name in names {
    if tried.add(name) and name_key(name) == key { return name }
  }

  none
}

fn sides_in(games: [Game]) -> List<Text> { games.flat_map(game => [game.home, game.away]) }

// Returns those who have played for a team in these games, as they first come.
fn players_of(team: Str, games: [Game]) -> List<Text> {
  var players = Set<Text>()
  for game in games {
    for side in Side.all {
      if game.name(side) == team and game.player(side) is some(player) { _ = players.add(player) }
    }
  }

  players.keys()
}
