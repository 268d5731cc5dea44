// The dealer's chance of winning from every position, if each count to come is drawn at random
// from the league's records.
import ./game { Target }
import ./records { Outcome, Records }

// What's to be counted next in a deal.
pub type Stage =
  | new_deal
  | dealer_play  // The pone's play has been counted.
  | pone_play    // The dealer's play has been counted.
  | pone_hand
  | dealer_hand
  | crib

// How many more points each player needs.
pub data Needs { pone: Int, dealer: Int }

pub type Odds { pub readonly longest: Target, chances: List<F64> }

pub fn Odds.new(records: Records, longest: Target) -> Odds {
  var odds = Odds { longest, chances: List.filled(Stage.all.size * longest * longest, 0.0) }
  pone_play = records.outcomes(:pone_play)
  pone_hand = records.outcomes(:pone_hand)
  dealer_hand = records.outcomes(:dealer_hand)
  crib = records.outcomes(:crib)

  // A dealer always pegs at least one, for a go or the last card. So each deal brings the end
  // nearer, and a position depends only on those in which fewer points are needed in all.
  dealer_play =
    records.outcomes(:dealer_play).map(it => Outcome { ..it, points: max(it.points, 1) })

  for total in 2..=2 * longest {
    positions = positions_needing(total, longest)
    for needs in positions {
      odds.set(:dealer_play, needs, odds.if_dealer_counts(dealer_play, needs, then: :pone_hand))

      // Either player may be the first to peg, which matters when both could peg out.
      pone_first = odds.if_pone_counts(pone_play, needs, then: :dealer_play)
      dealer_first = odds.if_dealer_counts(dealer_play, needs, then: :pone_play)
      odds.set(:new_deal, needs, (pone_first + dealer_first) / 2.0)
    }

    for needs in positions {
      odds.set(:crib, needs, odds.if_dealer_counts(crib, needs, then: :new_deal))
      odds.set(:dealer_hand, needs, odds.if_dealer_counts(dealer_hand, needs, then: :crib))
      odds.set(:pone_hand, needs, odds.if_pone_counts(pone_hand, needs, then: :dealer_hand))
      odds.set(:pone_play, needs, odds.if_pone_counts(pone_play, needs, then: :pone_hand))
    }
  }

  odds
}

fn positions_needing(total: Int, longest: Target) -> List<Needs> {
  var positions = List<Needs>()
  for pone in max(1, total - longest)..=min(longest, total - 1) {
    positions.push(Needs { pone, dealer: total - pone })
  }

  positions
}

pub fn Odds.for_dealer(self, stage: Stage, needs: Needs) -> F64 {
  require 1 <= needs.pone <= @longest and 1 <= needs.dealer <= @longest

  @chances[@slot(stage, needs.pone, needs.dealer)]
}

fn Odds.set(edit self, stage: Stage, needs: Needs, chance: F64) {
  @chances[@slot(stage, needs.pone, needs.dealer)] = chance
}

fn Odds.slot(self, stage: Stage, pone_needs: Int, dealer_needs: Int) -> Int {
  (Int(stage) * @longest + pone_needs - 1) * @longest + dealer_needs - 1
}

fn Odds.if_pone_counts(self, outcomes: [Outcome], needs: Needs, then: Stage) -> F64 {
  var chance = 0.0
  for outcome in outcomes {
    left = needs.pone - outcome.points
    if left > 0 {
      chance += outcome.likelihood * @chances[@slot(then, left, needs.dealer)]
    }
  }

  chance
}

fn Odds.if_dealer_counts(self, outcomes: [Outcome], needs: Needs, then: Stage) -> F64 {
  var chance = 0.0
  for outcome in outcomes {
    left = needs.dealer - outcome.points
    afterward = if left <= 0 {
      1.0
    } else if then == :new_deal {
      // The players have changed places.
      1.0 - @chances[@slot(then, left, needs.pone)]
    } else {
      @chances[@slot(then, needs.pone, left)]
    }

    chance += outcome.likelihood * afterward
  }

  chance
}
