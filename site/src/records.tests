import ./examples { deal, game_of }
import ./game { Deal }

test "the usual scoring of each part adds up to a thousand" {
  expect usual_scoring(each(Part.all)).sum() == 1000
}

test "the winning count and all after it stay out of the records" {
  records = Records([game_of([deal([2, 3, 12, 8, 4]), deal([4, 5, 16, 24, 20])])])
  expect Part.all.map(part => records.of(part).size()) == [2, 2, 1, 1, 1]
  expect Part.all.map(part => records.of(part).average() else 0.0) == [3.0, 4.0, 12.0, 8.0, 4.0]
}

test "in a league with two targets, each game's records stop at its own finish" {
  // The home side reaches 61 with the second deal's first hand, and ends that deal on 69.
  deals: List<Deal> = [deal([2, 3, 12, 24, 24]), deal([4, 5, 14, 8, 20])]
  (long, short) = (game_of(deals, target: 121), game_of(deals, target: 61))
  records = Records(each([long, short], [short, long]))
  expect Part.all.map(part => records.of(part).size()) == [4, 4, 3, 3, 3]
  expect records.of(:crib).times[20] == 1 and records.of(:crib).times[24] == 2
}

test "every count of an unfinished game is in the records" {
  records = Records([game_of([deal([2, 3, 12])])])
  expect Part.all.map(part => records.of(part).size()) == [1, 1, 1, 0, 0]
  expect records.of(:crib).average() is none
}

test "the league's own scoring outweighs the usual as its records grow" {
  records = Records(List.filled(90, game_of([deal([0, 1, 0, 0, 29])])))
  outcomes = records.outcomes(:crib)
  expect outcomes.last() == Outcome { points: 29, likelihood: 0.9 }
  expect (outcomes.sum(it => it.likelihood) - 1.0).abs() < 1e-12
}
