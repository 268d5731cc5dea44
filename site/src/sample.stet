// A made-up league, so that there's something to read before anyone has entered a game.
import random { Rng }
import time
import ./fixture { Fixture, MatchGames }
import ./game { Deal, Game, Part, Points, Side }
import ./league { League }
import ./race { Race }
import ./records { usual_scoring }

const pubs: List<Text> = [
  "Black Bull", "Fleece", "Hare & Hounds", "Shoulder of Mutton", "White Rose", "Woolpack",
]

// Each pub's players, in the order of `pubs`. Two of them have a Dave.
const squads: List<List<Text>> = [
  ["Alf", "Brenda", "Colin", "Dave", "Edna"],
  ["Ann", "Dave", "Frank", "Gwen", "Harry"],
  ["Imran", "Jean", "Keith", "Lil", "Mick"],
  ["Nora", "Owen", "Pat", "Ron", "Sheila"],
  ["Ted", "Una", "Vic", "Wendy", "Yusuf"],
  ["Barry", "Cath", "Denis", "Elsie", "Geoff"],
]

// Each season, with its opening night and the games in a match. Four games can be drawn.
const seasons: List<(Text, Text, MatchGames)> = [
  ("2024–25", "2024-10-08", 3), ("2025–26", "2025-10-07", 5), ("2026–27", "2026-10-06", 4),
]

pub const sample_league: League = make_up_league(1974)

fn make_up_league(seed: Int) -> League {
  var rng = random.new(seed), league = League { name: "Calder Valley Crib League" }
  for (season, opening_night, size) in seasons {
    league.set_games_in_a_match(season, size)
    first_night = time.Date.parse(opening_night) else panic("that's a date")
    for week in 0..2 * (pubs.size - 1) {
      date = first_night.plus_days(7 * week) else panic("that's within the calendar")
      for (home, away) in fixtures(week) {
        league.games += make_up_match(edit rng, Fixture { season, date, home, away }, size)
      }
    }
  }

  // Two of the last match's cards haven't come in, so it's open.
  league.games.truncate(league.games.size - 2)
  league
}

fn make_up_match(edit rng: Rng, fixture: Fixture, size: MatchGames) -> List<Game> {
  Fixture { season, date, home, away } = fixture
  (hosts, visitors) = (line_up(edit rng, home), line_up(edit rng, away))
  List.filled_by(size, number => {
    var game = Game {
      season,
      date,
      home,
      away,
      target: 121,
      first_dealer: if rng.chance(0.5) { :home } else { :away },
      deals: [],
      home_player: hosts[number],
      away_player: visitors[number],
    }

    while Race.of(game).winner() is none { game.deals.push(make_up_deal(edit rng)) }

    game
  })
}

fn line_up(edit rng: Rng, pub_name: Str) -> List<Text> {
  var players = squads[pubs.find(pub_name) else panic("that's one of the pubs")]
  rng.shuffle(edit players)
  players
}

// One pub stays put while the others go round, so each meets each other at home and away.
fn fixtures(week: Int) -> List<(Text, Text)> {
  rounds = pubs.size - 1
  List.filled_by(pubs.size / 2, board => {
    one = if board == 0 { pubs[rounds] } else { pubs[(week + board) % rounds] }
    other = pubs[(week + rounds - board) % rounds]
    if week % 2 == 0 { (one, other) } else { (other, one) }
  })
}

fn make_up_deal(edit rng: Rng) -> Deal {
  Deal {
    pone_play: draw(edit rng, :pone_play),
    dealer_play: draw(edit rng, :dealer_play),
    pone_hand: draw(edit rng, :pone_hand),
    dealer_hand: draw(edit rng, :dealer_hand),
    crib: draw(edit rng, :crib),
  }
}

fn draw(edit rng: Rng, part: Part) -> Points {
  rng.weighted(usual_scoring(part).map(share => F64(share))) else panic("every part scores")
}
