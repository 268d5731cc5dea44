import random { Rng }
import ./examples { deal, game_of }
import ./game { Deal, Part, Points }
import ./race { Race }

fn is_near(a: F64, b: F64, within: F64 = 1e-9) -> Bool { (a - b).abs() < within }

test "with one point each to go, it's down to who pegs first" {
  odds = Odds(Records([]), 5)
  level = Needs { pone: 1, dealer: 1 }

  // The dealer always pegs, and the pone pegs nothing in a quarter of deals.
  expect is_near(odds.for_dealer(:dealer_play, level), 1.0)
  expect is_near(odds.for_dealer(:new_deal, level), (0.25 + 1.0) / 2.0)
}

test "the pone counts first, which wins a close finish" {
  odds = Odds(Records([]), 10)
  expect odds.for_dealer(:pone_hand, Needs { pone: 2, dealer: 2 }) < 0.011
  expect odds.for_dealer(:dealer_hand, Needs { pone: 2, dealer: 2 }) > 0.99
}

test "the first dealer is a slight favourite, as is known of real cribbage" {
  chance = Odds(Records([]), 121).for_dealer(:new_deal, Needs { pone: 121, dealer: 121 })
  expect 0.54 < chance < 0.58
}

test "the chances follow the league's own records" {
  needs = Needs { pone: 10, dealer: 20 }
  big_cribs = Records(List.filled(190, game_of([deal([0, 1, 2, 2, 24])])))
  expect Odds(Records([]), 20).for_dealer(:crib, needs) < 0.3
  expect Odds(big_cribs, 20).for_dealer(:crib, needs) > 0.95
}

test "needing one point more never helps a dealer at the start of a deal" {
  odds = Odds(Records([]), 40)
  for pone in 1..40 {
    for dealer in 1..40 {
      chance = odds.for_dealer(:new_deal, Needs { pone, dealer })
      expect odds.for_dealer(:new_deal, Needs { pone, dealer: dealer + 1 }) <= chance + 1e-12
      expect odds.for_dealer(:new_deal, Needs { pone: pone + 1, dealer }) >= chance - 1e-12
    }
  }
}

fn draw(edit rng: Rng, outcomes: [Outcome]) -> Points {
  outcomes[rng.weighted(outcomes.map(it => it.likelihood)) else panic("no outcomes")].points
}

test "games that are played out at random are won as often as the odds say" {
  set_time_limit(120s)
  records = Records(List.filled(5, game_of([deal([6, 1, 2, 12, 0])])))
  outcomes = Part.all.map(part => records.outcomes(part))
  target = each(3, 12, 31)
  var rng = random.new(7), wins = 0
  for _ in 0..10_000 {
    deals = List.filled_by(8, _ => Deal {
      ..deal(outcomes.map(it => draw(edit rng, it))),
      dealer_pegged_first: rng.chance(0.5),
    })

    if Race(game_of(deals).counts(), target).winner() == some(:home) { wins += 1 }
  }

  // Three standard errors of 10,000 games are 0.015.
  chance = Odds(records, target).for_dealer(:new_deal, Needs { pone: target, dealer: target })
  expect is_near(F64(wins) / 10_000.0, chance, within: 0.015)
}

test "a dealer who is recorded as pegging nothing is taken to have pegged one" {
  (blank, one) = (game_of([deal([0, 0, 0, 0, 0])]), game_of([deal([0, 1, 0, 0, 0])]))
  needs = Needs { pone: 9, dealer: 12 }
  expect is_near(
    Odds(Records(List.filled(50, blank)), 12).for_dealer(:new_deal, needs),
    Odds(Records(List.filled(50, one)), 12).for_dealer(:new_deal, needs),
  )
}
