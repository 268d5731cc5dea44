// A slow, plain model of the README's rules for matches and tables. It takes each game's own
// chances from the real code, since model.tests checks those, and has to take nothing else.
import ./examples { between, deal, game_of, league_of }
import ./fixture { MatchGames }
import ./game { Deal, Game, Points, Side }
import ./match_story { MatchStory }
import ./records { Records }
import ./standings { player_table, team_table }
import ./trace { stories_of }

type Pub = fleece | crown | swan
type Player = ann | dave
type Few = Int where 0 <= it <= 5
type Counts = List<Few> where it.size <= 5
type Length = Int where 1 <= it <= 5

// A game is one deal to 5, so it may be won by either side in any count, or be left unfinished.
data Card {
  host: Pub,
  first_dealer: Side,
  counts: Counts,
  home_player: Player?,
  away_player: Player?,
}

type Cards = List<Card> where it.size <= 12

// There are at most five games between any two sides, so that the model's sums fit in an Int.
fn told(cards: [Card], size: Length?) -> List<MatchStory> {
  var games = List<Game>()
  for card in cards {
    if games.count(game => game.home == card.host.name) == 5 { continue }
    only = deal(card.counts.map(points => Points(points)))
    game = game_of([only], target: 5, first_dealer: card.first_dealer)
    games.push(Game {
      ..between(card.host.name, Pub.all[(Int(card.host) + 1) % 3].name, game),
      home_player: card.home_player.map(player => "{player.name}"),
      away_player: card.away_player.map(player => "{player.name}"),
    })
  }

  stories_of(league_of(games, match_games: size.map(it => MatchGames(it))), Records(games))
}

// The home side's chance in each of a match's games, after some counts of one of them.
fn standing(story: MatchStory, size: Length?, current: Int, counted: Size) -> List<Int> {
  List.filled_by(max(story.games.size, size else 0), number => {
    game = story.games.get(number) else return 500
    at = if number < current { game.size() } else if number == current { counted } else { 0 }
    Int(game.chance(:home, at))
  })
}

fn match_chance(chances: [Int]) -> Int {
  if 2 * chances.count(chance => chance == 1000) > chances.size { return 1000 }
  if 2 * chances.count(chance => chance == 0) > chances.size { return 0 }
  var halves = 0
  for results in 0..1 << chances.size {
    var weight = 1, lead = 0
    for game, chance in chances {
      is_won = (results >> game) % 2 == 1
      weight *= if is_won { chance } else { 1000 - chance }
      lead += if is_won { 1 } else { -1 }
    }

    halves += weight * (if lead > 0 { 2 } else if lead == 0 { 1 } else { 0 })
  }

  tenth = 2 * Int(1000).pow(chances.size - 1)
  ((halves + tenth / 2) / tenth).clamp(1, 999)
}

test "every match chance is the model's" (cards: Cards, size: Length?) {
  for story in told(cards, size) {
    for number, game in story.games {
      for counted in 0..=game.size() {
        wanted = match_chance(standing(story, size, number, counted))
        expect story.chance(:home, number, counted) == wanted
        expect story.chance(:away, number, counted) == 1000 - wanted
      }
    }
  }
}

test "the teams' table is the model's" (cards: Cards, size: Length?) {
  stories = told(cards, size)
  var wanted = List<List<Int>>(), names = List<Text>()
  for team in ["crown", "fleece", "swan"] {
    var won = 0, drawn = 0, lost = 0, gained = 0, given = 0
    theirs = stories.filter(story => story.fixture.home == team or story.fixture.away == team)
    for story in theirs {
      ends = standing(story, size, story.games.size, 0)
      win = if story.fixture.home == team { 1000 } else { 0 }
      (ours, others) = (ends.count(end => end == win), ends.count(end => end == 1000 - win))
      (gained, given) = (gained + ours, given + others)
      if 2 * ours > ends.size { won += 1 }
      if 2 * others > ends.size { lost += 1 }
      if ours == others and ours + others == ends.size { drawn += 1 }
    }

    if theirs.is_empty() { continue }
    line: List<Int> = [
      2 * won + drawn,
      gained - given,
      won + drawn + lost,
      won,
      drawn,
      lost,
      gained,
    ]
    place = wanted.count(other => other[..2] >= line[..2])
    wanted.insert(place, line)
    names.insert(place, team)
  }

  table = team_table(stories, "Winter")
  expect table.map(it => it.team) == names and team_table(stories, "Cup") == []
  for place, it in table {
    expect wanted[place]
      == [it.points(), it.difference(), it.played(), it.won, it.drawn, it.lost, it.games_for]
  }
}

test "the players' table is the model's" (cards: Cards, size: Length?) {
  stories = told(cards, size)
  var wanted = List<(Text, Text, Int, Int, Int)>()
  for player in ["ann", "dave"] {
    for team in ["crown", "fleece", "swan"] {
      var games = 0, won = 0, lost = 0, swing = 0
      for story in stories {
        for number, game in story.games {
          is_home = game.game.home == team and game.game.home_player == player
          if not is_home and not (game.game.away == team and game.game.away_player == player) {
            continue
          }

          after = standing(story, size, number, game.size())
          change = match_chance(after) - match_chance(standing(story, size, number, 0))
          games += 1
          swing += if is_home { change } else { -change }
          if after[number] == (if is_home { 1000 } else { 0 }) { won += 1 }
          if after[number] == (if is_home { 0 } else { 1000 }) { lost += 1 }
        }
      }

      if games > 0 {
        wanted.insert(wanted.count(other => other.4 >= swing), (player, team, won, lost, swing))
      }
    }
  }

  expect player_table(stories, "Winter").map(it => (it.player, it.team, it.won, it.lost, it.swing))
    == wanted
}

type Deals = List<Counts> where it.size <= 4

// A game to 12, which may go on being written down after it's won, or after a blank.
data LongCard {
  host: Pub,
  is_cup: Bool,
  first_dealer: Side,
  whole_deals: List<(Few, Few, Few, Few, Few, Bool)>,
  last_deals: Deals,
  home_player: Player?,
  away_player: Player?,
}

fn game_on(card: LongCard) -> Game {
  deals = card.whole_deals.map(((a, b, c, d, e, dealer_pegged_first)) => Deal {
    ..deal([a, b, c, d, e]),
    dealer_pegged_first,
  }) + card.last_deals.map(counts => deal(counts.map(points => Points(points))))

  Game {
    ..game_of(deals, target: 12, first_dealer: card.first_dealer),
    season: if card.is_cup { "Cup" } else { "Winter" },
    home: card.host.name,
    away: Pub.all[(Int(card.host) + 1) % 3].name,
    home_player: card.home_player.map(player => "{player.name}"),
    away_player: card.away_player.map(player => "{player.name}"),
  }
}

// Goes through the sheet a point at a time, and returns a side's points and each of its hands.
fn pegged_by(side: Side, game: Game) -> (Int, List<Int>) {
  var ours = 0, theirs = 0, hands = List<Int>(), is_dealer = game.first_dealer == side
  for it in game.deals {
    var cells: List<(Points?, Bool, Bool)> = [
      (it.pone_play, not is_dealer, false),
      (it.dealer_play, is_dealer, false),
      (it.pone_hand, not is_dealer, true),
      (it.dealer_hand, is_dealer, true),
      (it.crib, is_dealer, false),
    ]
    if it.dealer_pegged_first { cells.swap(0, 1) }
    for (cell, is_ours, is_hand) in cells {
      points = cell else return (ours, hands)
      if is_ours and is_hand { hands.push(0) }
      for _ in 0..points {
        if is_ours { ours += 1 } else { theirs += 1 }
        if is_ours and is_hand { hands[hands.size - 1] += 1 }
        if ours == game.target or theirs == game.target { return (ours, hands) }
      }
    }

    is_dealer = not is_dealer
  }

  (ours, hands)
}

test "each player's points and hands are the model's" (cards: List<LongCard>) {
  games = cards.map(card => game_on(card))
  for line in player_table(stories_of(league_of(games), Records(games)), "Winter") {
    var points = 0, hands = List<Int>()
    for game in games {
      for (side, team, player) in [
        (Side.home, game.home, game.home_player),
        (Side.away, game.away, game.away_player),
      ] {
        if game.season != "Winter" or team != line.team or player != line.player { continue }
        (more_points, more_hands) = pegged_by(side, game)
        points += more_points
        hands += more_hands
      }
    }

    expect line.points == points and line.best_hand() == hands.sorted().last()
    if hands.is_empty() {
      expect line.average_hand() is none
    } else {
      (tenths, left_over) = (10 * hands.sum() / hands.size, 10 * hands.sum() % hands.size)
      expect line.average_hand() == tenths + (if 2 * left_over >= hands.size { 1 } else { 0 })
    }
  }
}
