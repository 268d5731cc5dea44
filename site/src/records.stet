// The league's scoring records: how often each part of a deal has brought each number of points.
import ./game { Count, Game, Part, Points, most_points }
import ./race { Race }

// A new league has no records, so each part starts with this many deals' worth of usual scoring.
pub const borrowed_deals = 10

// Roughly how often 0, 1, 2 and more points are scored at six-card cribbage, in thousandths.
pub fn usual_scoring(part: Part) -> List<Int> {
  match part {
    :pone_play => [250, 220, 170, 140, 90, 55, 35, 18, 10, 6, 3, 2, 1]
    :dealer_play => [0, 220, 190, 180, 140, 100, 70, 42, 26, 15, 9, 5, 3]
    :pone_hand | :dealer_hand => [
      8, 2, 70, 20, 140, 45, 140, 80, 160, 50, 65, 8, 100, 10, 40, 9, 28, 10, 3, 0, 7, 2, 0, 0, 3,
    ]
    :crib => [78, 8, 214, 39, 220, 54, 139, 58, 88, 28, 30, 4, 24, 2, 7, 1, 4, 1, 0, 0, 1]
  }
}

// `times[n]` is how many counts were worth n points.
pub data Record { times: List<Int> = List.filled(most_points + 1, 0) }

pub fn Record.size(self) -> Int { @times.sum() }

pub fn Record.average(self) -> F64? {
  if @size() == 0 { return none }
  var points = 0
  for worth, times in @times { points += worth * times }
  F64(points) / F64(@size())
}

pub data Outcome { points: Points, likelihood: F64 }

pub type Records { by_part: List<Record> }

spec fn times_in(counts: [Count], part: Part, points: Points) -> Int {
  counts.count(count => count.part == part and count.points == points)
}

// How often a part of a deal brought these points in a game, and left it short of its own target.
// Only claims use this. It isn't a spec function, since those can't call `Game.counts` in a sum.
fn times_scored(game: Game, part: Part, points: Points) -> Int {
  Race(game.counts(), game.target)
    .whole_counts()
    .count(count => count.part == part and count.points == points)
}

// The count that wins a game is cut short at the target, so it's left out, like all that follow it.
pub fn Records.new(games: [Game]) -> Records {
  claim every part: Part {
    every points: Points {
      result.of(part).times[points] == games.sum(game => times_scored(game, part, points))
    }
  }

  var by_part = List.filled(Part.all.size, Record {})
  for game in games {
    invariant by_part.size == 5 and every record in by_part { record.times.size == 61 }

    race = Race.of(game)
    counts = race.whole_counts()
    spec before = by_part
    for place, count in counts {
      // The records so far are those before this game, and its counts before this one.
      invariant every part: Part {
        every points: Points {
          by_part[Int(part)].times[points]
            == before[Int(part)].times[points] + times_in(counts[..place], part, points)
        }
      }

      by_part[Int(count.part)].times[count.points] += 1
    }
  }

  Records { by_part }
}

pub fn Records.of(self, part: Part) -> read Record { @by_part[Int(part)] }

// Returns what a part of a deal may bring, with likelihoods that add up to 1.
pub fn Records.outcomes(self, part: Part) -> List<Outcome> {
  (record, usual) = (@of(part), usual_scoring(part))
  deals = F64(record.size() + borrowed_deals)
  var outcomes = List<Outcome>()
  for points in 0..=most_points {
    borrowed = F64((usual.get(points) else 0) * borrowed_deals) / 1000.0
    weight = F64(record.times[points]) + borrowed
    if weight > 0.0 {
      outcomes.push(Outcome { points, likelihood: weight / deals })
    }
  }

  outcomes
}
