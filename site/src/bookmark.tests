import ./examples { away_win, between, close_game, home_win, league_of, trace_of }
import ./frame { Frame }
import ./game { Game }
import ./records { Records }
import ./sight { Level }
import ./trace { Viewpoint, stories_of }
import ./words

type Pub = fleece | crown | swan | bull
type Term = autumn | cup | spring

// There are few of each, so that games share matches and teams miss seasons.
data Played { home: Pub, away: Pub, term: Term, is_long: Bool }
type Programme = List<Played> where 1 <= it.size <= 8

fn game_played(played: Played) -> Game {
  game = if played.is_long { close_game() } else { away_win() }
  Game { ..between(played.home.name, played.away.name, game), season: played.term.name }
}

fn tables_season(sight: Sight, trace: Trace) -> Text { sight.seasons(trace).last() else "" }

fn open_game(sight: Sight, trace: Trace) -> Game { trace.spans[sight.featured(trace)].story.game }

// `before` was seen on the trace `from`, and `after` is what following gave on the trace `to`.
fn check_following(before: Sight, from: Trace, after: Sight, to: Trace) {
  season = tables_season(before, from)
  in_season = to.spans.filter(span => span.story.game.season == season)
  game = open_game(before, from)
  is_game_open =
    before.level is :whole_match | :game | :deal and to.spans.any(span => span.story.game == game)
  if before.level == :league or (in_season.is_empty() and not is_game_open) {
    expect after == Sight.whole(to)
    return
  }

  expect in_season.is_empty() or tables_season(after, to) == season
  is_whole_season = after.level == :season
    and after.edges().0 == in_season.first()?.start
    and in_season.last() is some(last)
    and last.end() <= after.edges().1 < last.end() + 5
  if not is_game_open {
    expect is_whole_season
  } else if game.season == season {
    expect after.level == before.level and open_game(after, to) == game
  } else {
    expect after.level == before.level or is_whole_season
  }

  // A match, a game or a deal that the reader went to is just where it was.
  if is_game_open and before.anchor.map(it => Sight.at(from, before.level, it)) == before {
    expect words.caption(to, after).0 == words.caption(from, before).0
  }
}

test "wherever the reader is, following keeps the tables' season, and any game that it can" (
  programme: Programme,
  place: u8,
  drag: i8,
) {
  games = programme.filter(it => it.home != it.away).map(it => game_played(it))
  league = league_of(games + [between("fleece", "crown", home_win())])
  stories = stories_of(league, Records(league.games))
  viewpoints = Pub.all.map(it => Viewpoint.team(it.name)) + [Viewpoint.home_sides]
  traces = viewpoints.map(it => Trace(stories, it)).filter(it => not it.spans.is_empty())
  for from in traces {
    for span in from.spans {
      for level in Level.all {
        opened = Sight.at(from, level, span.start + Int(place) % span.story.size())
        dragged = opened.panned(from, F64(drag) / 7.0)
        for before in [opened, dragged, dragged.zoomed(from, 0.7, dragged.frame.from)] {
          bookmark = Bookmark(before, from)
          for to in traces {
            check_following(before, from, bookmark.sight_in(to) else Sight.whole(to), to)
          }
        }
      }
    }
  }
}

// The match's games run from 0 to 8 and from 13 to 16.
test "a match that's been dragged to just past its last game still tells of that game" {
  trace = trace_of(league_of([close_game(), away_win()]))
  dragged = Sight { frame: Frame.between(12, 21), level: :whole_match, anchor: 16 }
  kept = try Bookmark(dragged, trace).sight_in(trace)
  expect dragged.featured(trace) == 1 and kept.featured(trace) == 1 and kept.edges() == (0, 16)
}
