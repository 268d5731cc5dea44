import ./account { Tally, account_of }
import ./examples { close_game, deal, game_of }
import ./game { Deal }
import ./records { Records }

fn story_of(game: Game) -> Story { Story(game, Odds(Records([]), game.target)) }

// The figures come from a separate program, which searches forward from each position.
test "a close game has the chances that were worked out for it" {
  story = story_of(close_game())
  expect story.chances == [514, 516, 496, 350, 330, 267, 363, 311, 1000]
  expect story.verdict() == Verdict { winner: :home, turning_point: 7, low_point: 5, lowest: 267 }
}

test "it makes no difference which side is at home" {
  swapped = story_of(Game { ..close_game(), first_dealer: :away })
  expect swapped.chances == story_of(close_game()).chances.map(chance => certain - chance)
}

test "a close game's swings are totalled by kind and by player" {
  account = account_of(story_of(close_game()), :home, 0, 8)
  expect account.points == Tally { play: 7, hand: 20, crib: 4 }
  expect account.own == Tally { play: -20 + 96, hand: -20 + 689, crib: -63 }
  expect account.theirs == Tally { play: 2 - 52, hand: -146, crib: 0 }
  expect account.net() == 1000 - 514
}

test "the order of pegging changes only the chance in the middle of the play" {
  usual = story_of(game_of([deal([2, 9, 4])])).chances
  turned = story_of(game_of([Deal { ..deal([2, 9, 4]), dealer_pegged_first: true }])).chances
  expect usual[0] == turned[0] and usual[2..] == turned[2..]
  expect (turned[1] - turned[2]).abs() < 10 and usual[2] - usual[1] > 100
}

test "a hopeless game is still not certain until it's over" {
  story = story_of(game_of([deal([0, 60, 0, 29, 29])], target: 121))
  expect story.chances.last() == 999
  expect story.verdict() is none
}
