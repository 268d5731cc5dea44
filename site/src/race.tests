import ./examples { deal, game_of }
import ./game { Deal }

fn race_of(take deals: List<Deal>, target: Target = 31) -> Race {
  Race(game_of(deals, target: target).counts(), target)
}

test "the deal alternates, and the crib goes with it" {
  race = race_of([deal([1, 2, 4, 8, 16]), deal([3, 1, 2, 6, 7])], target: 121)
  expect race.scores.map(score => score.home) == [0, 0, 2, 2, 10, 26, 29, 29, 31, 31, 31]
  expect race.scores.map(score => score.away) == [0, 1, 1, 5, 5, 5, 5, 6, 6, 12, 19]
  expect race.winner() is none
}

test "the pone counts out before a dealer who holds more" {
  race = race_of([deal([2, 3, 12, 8, 4]), deal([4, 5, 16, 24, 20])])
  expect race.winner() == some(:home)
  expect race.final_score() == Score { home: 31, away: 19 }
  expect race.counts.size == 8
  expect race.pegged(7) == 12
}

test "reaching the target exactly wins, and later deals are left out" {
  race = race_of([deal([0, 3, 2, 24, 4]), deal([9, 9, 29, 29, 29])])
  expect race.final_score() == Score { home: 31, away: 2 }
  expect race.counts.size == 5
}

test "when both could peg out, whoever pegged first wins" {
  close = deal([5, 6])
  expect race_of([close], target: 5).final_score() == Score { home: 0, away: 5 }
  expect race_of([Deal { ..close, dealer_pegged_first: true }], target: 5).final_score()
    == Score { home: 5, away: 0 }
}

test "counting stops at the first count that wasn't written down" {
  race = race_of([deal([1, 2, 4]), deal([3, 1, 2, 6, 7])])
  expect race.final_score() == Score { home: 2, away: 5 }
}

test "a game with no deals is level and unfinished" {
  expect race_of([]).scores == [Score {}]
  expect race_of([]).winner() is none
}

test "the score is what moving a peg one hole at a time gives" (counts: List<Count>, goal: u8) {
  target = Int(goal) + 1
  var home = 0, away = 0
  for count in counts {
    for _ in 0..count.points {
      if home == target or away == target { break }
      if count.side == :home { home += 1 } else { away += 1 }
    }
  }

  expect Race(counts, target).final_score() == Score { home, away }
}
