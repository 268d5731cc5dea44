// A match's chance, from its games' chances. Halves have to round exactly, and fifteen games need
// 45 decimal places. `big` has those, but is slow in a browser, so this does long multiplication.
import ./story { Chance, certain }

// Digits in base 1,000. The first is whole tenths of a percent, and the rest are a fraction of one.
type Exact = List<Chance>

// The home side's chance of the match if it wins one of the games, and if it loses it.
pub type Prospects { if_won: Exact, if_lost: Exact }

// `others` has the home side's chance in each of the match's other games.
pub fn Prospects.new(others: [Chance]) -> Prospects {
  size = others.size + 1

  // `worth[n]` is the chance if it wins n of the games that haven't yet been blended in.
  var worth: List<Exact> = List.filled_by(size + 1, wins => [final_worth(wins, size)])
  for chance in others {
    worth = List.filled_by(worth.size - 1, wins => blend(worth[wins + 1], worth[wins], chance))
  }

  Prospects { if_won: worth[1], if_lost: worth[0] }
}

fn final_worth(wins: Int, size: Int) -> Chance {
  if 2 * wins > size { certain } else if 2 * wins == size { certain / 2 } else { 0 }
}

// Averages two numbers of one length, giving `if_won` this weight. The answer has one more digit.
fn blend(if_won: [Chance], if_lost: [Chance], chance: Chance) -> Exact {
  var digits: Exact = List.filled(if_won.size + 1, 0), carry: Chance = 0
  for place in reverse 0..if_won.size {
    sum = if_won[place] * chance + if_lost[place] * (certain - chance) + carry
    digits[place + 1] = sum % certain
    carry = sum / certain
  }

  digits[0] = carry
  digits
}

// The home side's chance of the match, while it has this chance in the game. A half is rounded up.
pub fn Prospects.at(self, chance: Chance) -> Int {
  digits = blend(@if_won, @if_lost, chance)
  digits[0] + (if digits[1] >= certain / 2 { 1 } else { 0 })
}
