// Small games for the other tests to share.
import time
import ./game { Deal, Game, Points, Side, Target }

// The points are in counting order: the pone's play, the dealer's, their two hands and the crib.
pub fn deal(points: [Points]) -> Deal {
  Deal {
    pone_play: points.get(0),
    dealer_play: points.get(1),
    pone_hand: points.get(2),
    dealer_hand: points.get(3),
    crib: points.get(4),
  }
}

pub fn day(text: Str) -> time.Date { time.Date.parse(text) else panic("that isn't a date") }

pub fn game_of(take deals: List<Deal>, target: Target = 31, first_dealer: Side = :home) -> Game {
  Game {
    season: "Winter",
    date: day("2026-11-03"),
    home: "Fleece",
    away: "Crown",
    target,
    first_dealer,
    deals,
  }
}

// Fleece deal first, and count out in the second deal before Crown can take two big hands.
pub fn close_game() -> Game { game_of([deal([2, 3, 12, 8, 4]), deal([4, 5, 16, 24, 20])]) }
