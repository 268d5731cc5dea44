// The reports of a game and of a match, in sentences.
import ./game { Side }
import ./match_story { MatchStory }
import ./story { Story, Verdict }
import ./words { count_title, games_won, percent, player, tenths }

pub fn sentences(story: Story) -> List<Text> {
  verdict = story.verdict() else return ["This game isn’t finished, so nobody is certain of it."]
  var told: List<Text> = [low_point(story, verdict), turning_point(story, verdict)]
  if costliest(story, verdict.winner.other()) is some(place) and place != verdict.turning_point {
    cost = tenths(story.swing(verdict.winner, place))
    whose = if story.game.player(verdict.winner.other()) is none { "losers’" } else { "loser’s" }
    told.push("The {whose} costliest count was {described(story, place)}, which lost them {cost}.")
  }

  told
}

fn described(story: Story, place: Size) -> Text {
  "{count_title(story, place, by_player: true)} in deal {story.race.counts[place].deal + 1}"
}

fn low_point(story: Story, verdict: Verdict) -> Text {
  (name, lowest) = (player(story.game, verdict.winner), percent(verdict.lowest))
  if verdict.low_point == 0 { return "{name} began at {lowest}, and never fell below it." }
  score = story.race.scores[verdict.low_point]
  standing = "{score.of(verdict.winner)}–{score.of(verdict.winner.other())}"
  deal = story.race.counts[verdict.low_point - 1].deal + 1
  was = if story.game.player(verdict.winner) is none { "were" } else { "was" }
  "{name} {was} down to {lowest}, at {standing} in deal {deal}."
}

fn turning_point(story: Story, verdict: Verdict) -> Text {
  place = verdict.turning_point
  swing = tenths(story.swing(verdict.winner, place))
  winner = player(story.game, verdict.winner)
  "It turned on {described(story, place)}, a swing of {swing} to {winner}."
}

// The place of the side's own count that did it most harm, if any did it harm.
fn costliest(story: Story, side: Side) -> Size? {
  List
    .filled_by(story.size(), place => place)
    .filter(place => story.race.counts[place].side == side and story.swing(side, place) < 0)
    .min_by(place => story.swing(side, place))
}

pub fn match_sentences(story: MatchStory) -> List<Text> {
  verdict = story.verdict() else return [without_winner(story)]
  (name, spot) = (story.fixture.name(verdict.winner), verdict.turning_point)
  games = games_won(story, verdict.winner)
  count = count_title(story.games[spot.game], spot.place, by_player: true)
  swing = tenths(story.swing(verdict.winner, spot.game, spot.place))
  [
    "{name} won {games} from {percent(verdict.lowest)}.",
    "It turned on {count} in game {spot.game + 1}, a swing of {swing} to {name}.",
  ]
}

fn without_winner(story: MatchStory) -> Text {
  (home, away) = (story.wins(:home), story.wins(:away))
  if story.outcome() == :drawn { return "The match was drawn {home}–{away}." }
  left = (story.size - home - away).with_noun("game", "games")
  "The match is open at {home}–{away}, with {left} to finish."
}
