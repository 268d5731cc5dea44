// A made-up league, so that there's something to read before anyone has entered a game.
import random { Rng }
import time
import ./game { Deal, Game, Part, Points, Side }
import ./league { League }
import ./race { Race }
import ./records { usual_scoring }

const pubs: List<Text> = [
  "Black Bull", "Fleece", "Hare & Hounds", "Shoulder of Mutton", "White Rose", "Woolpack",
]

pub const sample_league: League = make_up_league(1974)

fn make_up_league(seed: Int) -> League {
  var rng = random.new(seed), games = List<Game>()
  for (season, opening_night) in [
    ("2024–25", "2024-10-08"), ("2025–26", "2025-10-07"), ("2026–27", "2026-10-06"),
  ] {
    first_night = time.Date.parse(opening_night) else panic("that's a date")
    for week in 0..2 * (pubs.size - 1) {
      date = first_night.plus_days(7 * week) else panic("that's within the calendar")
      for (home, away) in fixtures(week) {
        first_dealer: Side = if rng.chance(0.5) { :home } else { :away }
        var game = Game { season, date, home, away, target: 121, first_dealer, deals: [] }
        while Race(game.counts(), game.target).winner() is none {
          game.deals.push(make_up_deal(edit rng))
        }

        games.push(game)
      }
    }
  }

  League { name: "Calder Valley Crib League", games }
}

// One pub stays put while the others go round, so each meets each other at home and away.
fn fixtures(week: Int) -> List<(Text, Text)> {
  rounds = pubs.size - 1
  List.filled_by(pubs.size / 2, board => {
    one = if board == 0 { pubs[rounds] } else { pubs[(week + board) % rounds] }
    other = pubs[(week + rounds - board) % rounds]
    if week % 2 == 0 { (one, other) } else { (other, one) }
  })
}

fn make_up_deal(edit rng: Rng) -> Deal {
  Deal {
    pone_play: draw(edit rng, :pone_play),
    dealer_play: draw(edit rng, :dealer_play),
    pone_hand: draw(edit rng, :pone_hand),
    dealer_hand: draw(edit rng, :dealer_hand),
    crib: draw(edit rng, :crib),
  }
}

fn draw(edit rng: Rng, part: Part) -> Points {
  rng.weighted(usual_scoring(part).map(share => F64(share))) else panic("every part scores")
}
