// A game as the secretary wrote it down, and the order in which its points are counted.
import json { Json }
import time

pub const longest_race = 361
pub const most_points = 60
pub const counts_in_a_deal = 5

pub type Target = Int where 1 <= it <= longest_race, "must be from 1 to 361"
pub type Points = Int where 0 <= it <= most_points, "must be from 0 to 60"

pub type Side = home | away
pub Side is Json

pub table Side.other(self) -> Side {
  :home => :away
  :away => :home
}

pub type Kind = play | hand | crib

// The five counts of a deal. The pone is the player who didn't deal.
pub table Part | kind: Kind | is_dealers: Bool {
  pone_play    | :play      | false
  dealer_play  | :play      | true
  pone_hand    | :hand      | false
  dealer_hand  | :hand      | true
  crib         | :crib      | true
}

// A count is none if it wasn't written down, as when the game ended before it.
pub data Deal is Json {
  pone_play: Points? = none,
  dealer_play: Points? = none,
  pone_hand: Points? = none,
  dealer_hand: Points? = none,
  crib: Points? = none,
  // The players peg by turns, so two totals can't say who was first when a game ends in the play.
  dealer_pegged_first: Bool = false,
}

pub fn Deal.points(self, part: Part) -> Points? {
  match part {
    :pone_play => @pone_play
    :dealer_play => @dealer_play
    :pone_hand => @pone_hand
    :dealer_hand => @dealer_hand
    :crib => @crib
  }
}

pub table part_at(turn: Int, dealer_pegged_first: Bool) -> Part {
  0 | false => :pone_play
  0 | true  => :dealer_play
  1 | false => :dealer_play
  1 | true  => :pone_play
  2 | _     => :pone_hand
  3 | _     => :dealer_hand
  _ | _     => :crib
}

pub data Game is Json {
  season: Text,
  date: time.Date,
  home: Text,
  away: Text,
  target: Target,
  first_dealer: Side,
  deals: List<Deal>,
  home_player: Text? = none,
  away_player: Text? = none,
}

pub fn Game.name(self, side: Side) -> Str {
  match side {
    :home => @home
    :away => @away
  }
}

pub fn Game.player(self, side: Side) -> read Text? {
  match side {
    :home => @home_player
    :away => @away_player
  }
}

// Deals are numbered from 0 in the code, and from 1 on the page.
pub fn dealer_of(deal: Int, first_dealer: Side) -> Side {
  if deal % 2 == 0 { first_dealer } else { first_dealer.other() }
}

// One player's points from one part of a deal.
pub data Count { deal: Size, part: Part, side: Side, points: Points }

// Returns the count that has this place in the counting order, if it was written down.
pub fn Game.count_at(self, place: Size) -> Count? {
  claim if result is some(count) {
    count.deal < @deals.size and 5 * count.deal <= place < 5 * count.deal + 5
  }

  number = place / counts_in_a_deal
  deal = try @deals.get(number)
  part = part_at(place % counts_in_a_deal, deal.dealer_pegged_first)
  dealer = dealer_of(number, @first_dealer)
  side = if part.is_dealers { dealer } else { dealer.other() }
  Count { deal: number, part, side, points: try deal.points(part) }
}

// Each deal is counted as the play, the pone's hand, the dealer's hand and the dealer's crib. The
// deal passes to the other player each time.
pub proof fn follows_counting_order(game: Game, number: Size) {
  require number < game.deals.size and number * 5 + 4 < 1 << 56

  spec deal = game.deals[number]
  spec dealer = if number % 2 == 0 { game.first_dealer } else { game.first_dealer.other() }
  spec pone = dealer.other()
  spec pone_pegs = number * 5 + (if deal.dealer_pegged_first { 1 } else { 0 })
  spec dealer_pegs = number * 5 + (if deal.dealer_pegged_first { 0 } else { 1 })
  claim pone != dealer
  claim is_count(game.count_at(pone_pegs), :play, pone, deal.pone_play)
  claim is_count(game.count_at(dealer_pegs), :play, dealer, deal.dealer_play)
  claim is_count(game.count_at(number * 5 + 2), :hand, pone, deal.pone_hand)
  claim is_count(game.count_at(number * 5 + 3), :hand, dealer, deal.dealer_hand)
  claim is_count(game.count_at(number * 5 + 4), :crib, dealer, deal.crib)
}

spec fn is_count(found: Count?, kind: Kind, side: Side, written: Points?) -> Bool {
  count = found else return written is none
  count.part.kind == kind and count.side == side and written == some(count.points)
}

// Returns the game's counts in counting order, as far as the first that wasn't written down.
pub fn Game.counts(self) -> List<Count> {
  claim every place, count in result { @count_at(place) == some(count) }
  claim @count_at(result.size) is none

  var counts = List<Count>()
  while @count_at(counts.size) is some(count) { counts.push(count) }
  counts
}
