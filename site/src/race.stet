// The race to the target, which decides which of a game's points count.
import ./game { Count, Game, Side, Target, counts_in_a_deal }

pub data Score { home: Int = 0, away: Int = 0 }

pub fn Score.of(self, side: Side) -> Int {
  match side {
    :home => @home
    :away => @away
  }
}

// Everything that was written down for a side, whether or not there was room for it on the board.
spec fn written(counts: [Count], side: Side) -> Int {
  counts.sum(count => if count.side == side { count.points } else { 0 })
}

// Whether both sides are still short of the target after these counts.
pub spec fn is_open(counts: [Count], target: Target) -> Bool {
  written(counts, :home) < target and written(counts, :away) < target
}

// `counts` has just the counts that were taken, and `scores[n]` is the score after n of them.
pub type Race {
  pub readonly target: Target,
  pub readonly counts: List<Count>,
  pub readonly scores: List<Score>,
}
  claim @scores.size == @counts.size + 1
  // A score is the points so far, stopping at the target.
  claim every n, score in @scores {
    score.home == min(written(@counts[..n], :home), @target)
      and score.away == min(written(@counts[..n], :away), @target)
  }
  // No count is taken once someone has reached the target.
  claim every n in 0..@counts.size { @scores[n].home < @target and @scores[n].away < @target }
  // Nobody goes past the target, and there are never two winners.
  claim every score in @scores {
    0 <= score.home <= @target
      and 0 <= score.away <= @target
      and score.home + score.away < 2 * @target
  }

pub fn Race.new(counts: [Count], target: Target) -> Race {
  claim result.target == target
  claim result.counts.size <= counts.size and result.counts == counts[..result.counts.size]
  claim result.counts.size == counts.size or result.winner() is not none

  var scores: List<Score> = [Score {}], score = Score {}
  for place, count in counts {
    invariant scores.size == place + 1 and score == scores[place]

    // Until the loop breaks, nobody has reached the target, so no points have been cut off.
    invariant every n, earlier in scores {
      earlier.home == written(counts[..n], :home)
        and earlier.away == written(counts[..n], :away)
        and 0 <= earlier.home < target
        and 0 <= earlier.away < target
    }

    match count.side {
      :home => score.home = min(score.home + count.points, target)
      :away => score.away = min(score.away + count.points, target)
    }

    scores.push(score)
    if score.of(count.side) == target { break }
  }

  Race { target, counts: counts[..scores.size - 1], scores }
}

pub fn Race.of(game: Game) -> Race { Race(game.counts(), game.target) }

pub fn Race.final_score(self) -> Score { @scores[@counts.size] }

pub fn Race.winner(self) -> Side? {
  claim every side: Side {
    (result == some(side)) == (written(@counts, side) >= @target)
  }

  score = @final_score()
  if score.home == @target { :home } else if score.away == @target { :away } else { none }
}

// The counts that left both sides short of the target. That's all but the winning count.
pub fn Race.whole_counts(self) -> [Count] {
  claim result.size <= @counts.size and result == @counts[..result.size]
  claim every n in 0..@counts.size { (n < result.size) == is_open(@counts[..n + 1], @target) }

  @counts[..@counts.size - (if @winner() is none { 0 } else { 1 })]
}

// How far a count moved its player's peg. For the winning count, that may be less than its points.
pub fn Race.pegged(self, place: Size) -> Int {
  require place < @counts.size

  side = @counts[place].side
  @scores[place + 1].of(side) - @scores[place].of(side)
}

// A side's hands among the first counts, each as it was written or as much of it as was needed.
pub spec fn Race.hands_before(self, side: Side, counted: Int) -> [Int] {
  range_list(0, counted)
    .filter(n => @counts[n].side == side and @counts[n].part is :pone_hand | :dealer_hand)
    .map(n => min(@counts[n].points, @target - @scores[n].of(side)))
}

// What each of a side's hands pegged. One that came after the finish wasn't taken, so it isn't
// here.
pub fn Race.hands(self, side: Side) -> List<Int> {
  claim result == @hands_before(side, @counts.size)

  // Nobody's hands come to more than they scored, however much was written down.
  claim result.sum() <= @final_score().of(side) and every hand in result { hand >= 0 }

  var hands = List<Int>()
  for place, count in @counts {
    invariant hands == @hands_before(side, place)
    invariant hands.sum() <= @scores[place].of(side) and every hand in hands { hand >= 0 }

    if count.side == side and count.part.kind == :hand { hands.push(@pegged(place)) }
  }

  hands
}

// Whether a deal begins with the game open, and each side's play in it would reach the target.
pub spec fn could_both_peg_out(game: Game, deal: Size) -> Bool {
  counts = game.counts()
  5 * deal + 2 <= counts.size
    and is_open(counts[..5 * deal], game.target)
    and every side: Side { written(counts[..5 * deal + 2], side) >= game.target }
}

proof fn first_to_peg_wins(game: Game, deal: Size) {
  spec counts = game.counts()
  spec race = Race(counts, game.target)

  require could_both_peg_out(game, deal)

  claim race.counts.size == 5 * deal + 1

  prove every n in 0..=5 * deal { is_open(counts[..n], game.target) }
}

// Returns the deal, if any, in which the game goes to whoever pegged out first.
pub fn contested_deal(game: Game) -> Size? {
  claim every deal: Size { (result == some(deal)) == could_both_peg_out(game, deal) }

  counts = game.counts()
  race = Race(counts, game.target)
  last = race.counts.size - 1
  prove every deal: Size {
    if could_both_peg_out(game, deal) { last == 5 * deal }
  } by {
    if could_both_peg_out(game, deal) { first_to_peg_wins(game, deal) }
  }

  if race.winner() is none or last % counts_in_a_deal != 0 { return none }
  reply = try counts.get(last + 1)
  if race.final_score().of(reply.side) + reply.points < game.target { return none }
  last / counts_in_a_deal
}

// Once a game has been won, nothing that's written after the winning count changes anything.
pub proof fn later_points_change_nothing(counts: [Count], other: [Count], target: Target) {
  spec race = Race(counts, target)

  require race.winner() is not none
  require race.counts.size <= other.size and other[..race.counts.size] == race.counts

  claim Race(other, target) == race

  spec rerun = Race(other, target)
  spec shared = min(race.counts.size, rerun.counts.size)
  prove every n in 0..=shared { rerun.scores[n] == race.scores[n] }
}

// Nor do the points of the winning count that there was no room for on the board.
pub proof fn spare_points_change_nothing(counts: [Count], other: [Count], target: Target) {
  spec race = Race(counts, target)
  spec last = race.counts.size - 1

  require race.winner() is not none
  require 0 <= last < other.size and other[..last] == counts[..last]
  require other[last].side == counts[last].side and other[last].points >= race.pegged(last)

  claim Race(other, target).scores == race.scores
  claim Race(other, target).whole_counts() == race.whole_counts()

  spec rerun = Race(other, target)
  prove every n in 0..=min(last, rerun.counts.size) { rerun.scores[n] == race.scores[n] }
  prove rerun.scores[last + 1] == race.scores[last + 1]
}
