import big { Integer }

// A plain model, which tries every way that the games could go.
fn by_hand(chances: [Chance]) -> Int {
  var halves = Integer.from_int(0)
  for results in 0..1 << chances.size {
    var weight = Integer.from_int(1), won = 0, lost = 0
    for game, chance in chances {
      is_won = (results >> game) % 2 == 1
      weight = weight.mul_int(if is_won { chance } else { 1000 - chance })
      if is_won { won += 1 } else { lost += 1 }
    }

    halves = halves.add(weight.mul_int(if won > lost { 2 } else if won == lost { 1 } else { 0 }))
  }

  whole = Integer.from_int(1000).pow(chances.size)
  rounded = halves.mul_int(1000).add(whole).div_rem_floor(whole.mul_int(2))
  rounded?.quotient.to_int() else panic("that's a chance")
}

type Others = List<Chance> where it.size <= 8

test "the chance is that of every way that the games could go" (others: Others, chance: Chance) {
  expect Prospects(others).at(chance) == by_hand(others + [chance])
}

test "a half is rounded towards the home side" {
  expect [Prospects([500]).at(549), Prospects([500]).at(451)] == [525, 476]
}

test "the longest match is exact too" {
  set_time_limit(120s)
  others: List<Chance> = [549, 451, 999, 1, 563, 437, 437, 563, 271, 500, 500, 829, 333, 667]
  expect Prospects(others).at(617) == by_hand(others + [617])
}
