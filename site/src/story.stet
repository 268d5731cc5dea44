// One game's winning chances, count by count.
import ./game { Game, Side, counts_in_a_deal, dealer_of }
import ./odds { Needs, Odds, Stage }
import ./race { Race }

// Chances are whole tenths of a percent, which is how they're shown. So the figures on the page add
// up exactly, with nothing lost to rounding.
pub const certain = 1000
pub type Chance = Int where 0 <= it <= certain

// `chances[n]` is the home side's chance after n counts.
pub type Story { pub readonly game: Game, pub readonly race: Race, chances: List<Chance> }
  claim @chances.size == @race.scores.size
  // A win is certain once the target has been reached, and never before.
  claim every n, chance in @chances {
    (chance == certain) == (@race.scores[n].home == @race.target)
      and (chance == 0) == (@race.scores[n].away == @race.target)
  }

pub fn Story.new(take game: Game, odds: Odds) -> Story {
  require game.target <= odds.longest
  claim result.game == game and result.race == Race(game.counts(), game.target)

  race = Race.of(game)
  chances = List.filled_by(race.scores.size, n => home_chance(race, n, game.first_dealer, odds))
  Story { game, race, chances }
}

fn home_chance(race: Race, counted: Size, first_dealer: Side, odds: Odds) -> Chance {
  score = race.scores[counted]
  if score.home == race.target { return certain }
  if score.away == race.target { return 0 }

  dealer = dealer_of(counted / counts_in_a_deal, first_dealer)
  needs = Needs {
    pone: race.target - score.of(dealer.other()),
    dealer: race.target - score.of(dealer),
  }

  estimate = odds.for_dealer(stage_after(race, counted), needs)
  for_dealer = (estimate * F64(certain)).round().to_int_clamped(1, certain - 1)
  if dealer == :home { for_dealer } else { certain - for_dealer }
}

fn stage_after(race: Race, counted: Size) -> Stage {
  match counted % counts_in_a_deal {
    0 => :new_deal
    1 => if race.counts[counted - 1].part == :pone_play { :dealer_play } else { :pone_play }
    2 => :pone_hand
    3 => :dealer_hand
    else => :crib
  }
}

// The number of counts that were taken.
pub fn Story.size(self) -> Size { @race.counts.size }

pub fn Story.chance(self, side: Side, counted: Size) -> Chance {
  if side == :home { @chances[counted] } else { certain - @chances[counted] }
}

// What the count at this place did to a side's chance.
pub fn Story.swing(self, side: Side, place: Size) -> Int {
  @chance(side, place + 1) - @chance(side, place)
}

pub proof fn a_finished_game_is_certain(story: Story, winner: Side) {
  require story.race.winner() == some(winner)
  claim story.chance(winner, story.size()) == 1000
  claim story.chance(winner.other(), story.size()) == 0
}

// One side's gain is the other's loss, and until the last count of a finished game, either can win.
pub proof fn nothing_else_is_certain(story: Story, side: Side, counted: Size) {
  require counted <= story.size()
  claim story.chance(side, counted) + story.chance(side.other(), counted) == 1000
  claim if counted < story.size() or story.race.winner() is none {
    0 < story.chance(side, counted) < 1000
  }
}

// With the same odds, two games have the same chances if their pegs moved alike. So points that
// change no score, as those after the finish don't, change no chance either.
pub proof fn chances_follow_the_pegs(one: Game, other: Game, odds: Odds) {
  require one.target == other.target and one.target <= odds.longest
  require one.first_dealer == other.first_dealer

  spec first = Story(one, odds)
  spec second = Story(other, odds)

  require first.race.scores == second.race.scores
  require first.race.whole_counts() == second.race.whole_counts()

  claim first.chances == second.chances
}

// Where a finished game turned, and how near its winner came to losing it.
pub data Verdict {
  winner: Side,
  turning_point: Size,  // The place of the count that did most for the winner.
  low_point: Size,      // How many counts had been taken when the winner's chance was least.
  lowest: Chance,
}

// In a tie, each point is the earliest.
pub fn Story.verdict(self) -> Verdict? {
  claim result?.winner == @race.winner()
  claim if result is some(verdict) {
    spec turn = @swing(verdict.winner, verdict.turning_point)
    verdict.turning_point < @size() and every n in 0..@size() { @swing(verdict.winner, n) <= turn }
  }

  claim if result is some(verdict) {
    verdict.low_point <= @size()
      and verdict.lowest == @chance(verdict.winner, verdict.low_point)
      and every n in 0..=@size() { verdict.lowest <= @chance(verdict.winner, n) }
  }

  claim if result is some(verdict) {
    spec turn = @swing(verdict.winner, verdict.turning_point)
    (every n in 0..verdict.turning_point { @swing(verdict.winner, n) < turn })
      and every n in 0..verdict.low_point { verdict.lowest < @chance(verdict.winner, n) }
  }

  winner = try @race.winner()
  var turning_point: Size = 0, low_point: Size = 0
  for place in 0..@size() {
    if @swing(winner, place) > @swing(winner, turning_point) { turning_point = place }
    if @chance(winner, place) < @chance(winner, low_point) { low_point = place }
  }

  Verdict { winner, turning_point, low_point, lowest: @chance(winner, low_point) }
}
