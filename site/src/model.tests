// A slow, plain model of the README's rules, and tests that the trace agrees with it. It moves a
// peg one hole at a time and searches forward from each position. It takes nothing from the real
// code but its types and the table of usual scoring, and has to stay that way.
import ./account { Account, Tally }
import ./examples { day, deal, game_of, small_league }
import ./game { Deal, Game, Part, Points, Side }
import ./league { League }
import ./records { Records, usual_scoring }
import ./sample { sample_league }
import ./trace { Trace, Viewpoint, stories_of }

// `to_count` is what's left of a deal that has begun, and is empty before its first count.
data Position { home_needs: Int, away_needs: Int, home_deals: Bool, to_count: List<Part> }

fn Position.is_over(self) -> Bool { @home_needs <= 0 or @away_needs <= 0 }

fn Position.is_homes_count(self) -> Bool {
  @home_deals == (@to_count[0] is :dealer_play | :dealer_hand | :crib)
}

fn Position.begun(self, dealer_pegs_first: Bool) -> Position {
  var to_count: List<Part> = [:pone_play, :dealer_play, :pone_hand, :dealer_hand, :crib]
  if dealer_pegs_first { to_count.swap(0, 1) }
  Position { ..self, to_count }
}

fn Position.after(self, points: Int) -> Position {
  Position {
    home_needs: @home_needs - (if @is_homes_count() { points } else { 0 }),
    away_needs: @away_needs - (if @is_homes_count() { 0 } else { points }),
    home_deals: if @to_count.size == 1 { not @home_deals } else { @home_deals },
    to_count: @to_count[1..],
  }
}

data Move { part: Part, is_homes: Bool, holes: Int, after: Position }

fn opening(game: Game) -> Position {
  Position {
    home_needs: game.target,
    away_needs: game.target,
    home_deals: game.first_dealer == :home,
    to_count: [],
  }
}

fn moves_of(game: Game) -> List<Move> {
  var moves = List<Move>(), now = opening(game)
  for hands in game.deals {
    for part in now.begun(hands.dealer_pegged_first).to_count {
      written = match part {
        :pone_play => hands.pone_play
        :dealer_play => hands.dealer_play
        :pone_hand => hands.pone_hand
        :dealer_hand => hands.dealer_hand
        :crib => hands.crib
      }

      points = written else return moves
      ready = if now.to_count.is_empty() { now.begun(hands.dealer_pegged_first) } else { copy now }
      var holes = 0
      while holes < points and not ready.after(holes).is_over() { holes += 1 }
      after = ready.after(holes)
      moves.push(Move { part, is_homes: ready.is_homes_count(), holes, after })
      if after.is_over() { return moves }
      now = after
    }
  }

  moves
}

// `draws` has each part's points, with their likelihoods.
type Oracle { draws: List<List<(Int, F64)>>, known: Map<Position, F64> = Map() }

fn Oracle.new(games: [Game]) -> Oracle {
  moves = games.flat_map(game => moves_of(game)).filter(move => not move.after.is_over())
  draws = Part.all.map(part => {
    seen = moves.filter(move => move.part == part)
    borrowed = usual_scoring(part)
    deals = F64(seen.size + 10)
    seen.map(move => (move.holes, 1.0 / deals))
      + List.filled_by(borrowed.size, it => (Int(it), F64(borrowed[it]) / 100.0 / deals))
  })

  Oracle { draws }
}

fn Oracle.home_wins(edit self, from: Position) -> F64 {
  if from.is_over() {
    return if from.home_needs <= 0 { 1.0 } else { 0.0 }
  }

  if @known.get(from) is some(found) { return found }
  var chance = 0.0
  if from.to_count.is_empty() {
    chance = (@home_wins(from.begun(false)) + @home_wins(from.begun(true))) / 2.0
  } else {
    part = from.to_count[0]
    for (points, likelihood) in copy @draws[Int(part)] {
      pegged = if part == :dealer_play { max(points, 1) } else { points }
      chance += likelihood * @home_wins(from.after(pegged))
    }
  }

  @known[from] = chance
  chance
}

// Expects every chance on the trace to be the model's, to the nearest tenth of a percent.
fn compare_chances(league: League) {
  var oracle = Oracle(league.games)
  for story in stories_of(league, Records(league.games)).flat_map(it => it.games) {
    positions = [opening(story.game)] + moves_of(story.game).map(move => move.after)
    expect story.size() == positions.size - 1
    for counted, position in positions {
      exact = 1000.0 * oracle.home_wins(position)
      wanted = if position.is_over() { exact } else { exact.clamp(1.0, 999.0) }
      expect (F64(story.chance(:home, counted)) - wanted).abs() < 0.500001
    }
  }
}

type Pub = fleece | crown | swan
type Short = Int where 1 <= it <= 14
type Few = Int where 0 <= it <= 5
type Rows = List<(Few, Few, Few, Few, Few, Bool)> where it.size <= 4

// With short races and small counts, games end in every part of a deal, or are left unfinished.
data Card {
  home: Pub,
  hosts_next: Bool,
  target: Short,
  first_dealer: Side,
  night: Few,
  rows: Rows,
  last_blanks: Few,
}

type Cards = List<Card> where it.size <= 4

fn league_of(cards: [Card]) -> League {
  games = cards.map(card => {
    deals = List.filled_by(card.rows.size, number => {
      (a, b, c, d, e, dealer_pegged_first) = card.rows[number]
      blanks = if number == card.rows.size - 1 { card.last_blanks } else { 0 }
      Deal { ..deal([a, b, c, d, e][..5 - blanks].map(it => Points(it))), dealer_pegged_first }
    })

    Game {
      ..game_of(deals, target: card.target, first_dealer: card.first_dealer),
      date: day("2026-11-1{card.night}"),
      home: card.home.name,
      away: Pub.all[(Int(card.home) + (if card.hosts_next { 1 } else { 2 })) % 3].name,
    }
  })

  League { name: "Generated", games }
}

test "the chances that the page tests rely on are the model's" { compare_chances(small_league()) }

test "the chances are the model's in any league, whatever its targets" (cards: Cards) {
  set_time_limit(120s)
  compare_chances(league_of(cards))
}

test "the chances are the model's in games to 121 and to 61" {
  set_time_limit(120s)
  games = sample_league.games
  compare_chances(League { name: "Mixed", games: [Game { ..games[0], target: 61 }, games[1]] })
}

fn with_more(tally: Tally, part: Part, amount: Int) -> Tally {
  match part {
    :pone_play | :dealer_play => Tally { ..tally, play: tally.play + amount }
    :pone_hand | :dealer_hand => Tally { ..tally, hand: tally.hand + amount }
    :crib => Tally { ..tally, crib: tally.crib + amount }
  }
}

type Step = Int where -2 <= it <= 60

test "a team's totals between two cursors are those of the moves between them" (
  cards: Cards,
  team: Pub,
  one: Step,
  other: Step,
) {
  league = league_of(cards)
  matches = stories_of(league, Records(league.games))
  stories = matches.flat_map(it => it.games)
  expect stories.map(story => story.game) == league.games.sorted_by(
    game => (
      game.date,
      league.games.find_where(
        it => (it.date, it.home, it.away) == (game.date, game.home, game.away)
      ) else 0,
    )
  )

  var wanted = Account {}, position = 0
  for story in stories {
    game = story.game
    for place, move in moves_of(game) {
      is_between = min(one, other) <= position < max(one, other)
      position += 1
      if not is_between or (game.home != team.name and game.away != team.name) { continue }
      for_home = story.chance(:home, place + 1) - story.chance(:home, place)
      swing = if game.home == team.name { for_home } else { -for_home }
      if move.is_homes == (game.home == team.name) {
        wanted.points = with_more(wanted.points, move.part, move.holes)
        wanted.own = with_more(wanted.own, move.part, swing)
      } else {
        wanted.theirs = with_more(wanted.theirs, move.part, swing)
      }
    }

    position += 5
  }

  expect Trace(matches, :home_sides).account(:team(team.name), one, other) == wanted
}
