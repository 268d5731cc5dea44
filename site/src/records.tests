import ./examples { deal, game_of }

test "the usual scoring of each part adds up to a thousand" {
  expect usual_scoring(each(Part.all)).sum() == 1000
}

test "the winning count and all after it stay out of the records" {
  records = Records([game_of([deal([2, 3, 12, 8, 4]), deal([4, 5, 16, 24, 20])])])
  expect Part.all.map(part => records.of(part).size()) == [2, 2, 1, 1, 1]
  expect Part.all.map(part => records.of(part).average() else 0.0) == [3.0, 4.0, 12.0, 8.0, 4.0]
}

test "every count of an unfinished game is in the records" {
  records = Records([game_of([deal([2, 3, 12])])])
  expect Part.all.map(part => records.of(part).size()) == [1, 1, 1, 0, 0]
  expect records.of(:crib).average() is none
}

test "the league's own scoring outweighs the usual as its records grow" {
  records = Records(List.filled(90, game_of([deal([0, 1, 0, 0, 29])])))
  outcomes = records.outcomes(:crib)
  expect outcomes.last() == Outcome { points: 29, likelihood: 0.9 }
  expect (outcomes.sum(it => it.likelihood) - 1.0).abs() < 1e-12
}
