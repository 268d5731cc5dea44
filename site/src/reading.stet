// Where the reader is in the trace.
import ./bookmark { Bookmark }
import ./books
import ./cursors
import ./frame { Frame }
import ./league { Entry }
import ./nights { nights_of }
import ./sight { Level, Sight, heart_of }
import ./trace { Trace, Viewpoint }

const glide_ms = 450.0

var followed_team = ""
var chosen_sight: Sight? = none
var gliding_frame: Frame? = none

pub live team = if books.teams.has(@followed_team) { @followed_team } else { "" }
pub live viewpoint: Viewpoint = if @team.is_empty() { :home_sides } else { :team(@team) }
pub live trace = Trace(books.stories, @viewpoint)
pub live nights = nights_of(@trace)
pub live sight = @chosen_sight else Sight.whole(@trace)
pub live seasons: List<Text> = if @trace.spans.is_empty() { [] } else { @sight.seasons(@trace) }
pub live latest_season: Text = if @seasons.is_empty() { "" } else { @sight.latest_season(@trace) }

// The picture glides to a new sight, while all the figures change at once.
pub live drawn_frame = @gliding_frame else @sight.frame

pub fn jump_to(next: Sight) {
  glide.stop()
  @gliding_frame = none
  @chosen_sight = next
}

pub fn go_to(next: Sight) {
  start = copy @drawn_frame
  jump_to(next)
  if not Window.matches_media("(prefers-reduced-motion: reduce)") { glide(start) }
}

// This is for the lists below the trace, so it also scrolls up to it.
pub fn open(level: Level, position: Int) {
  go_to(Sight.at(@trace, level, position))
  Window.scroll_to("trace")
}

pub fn open_game(index: Size) { open(:game, heart_of(@trace.spans[index])) }

action glide(start: Frame) {
  restart if running

  @gliding_frame = start
  began = await Window.next_frame()
  loop {
    share = (await Window.next_frame() - began) / glide_ms
    if share >= 1.0 { break }
    @gliding_frame = start.toward(@sight.frame, share * share * (3.0 - 2.0 * share))
  }

  @gliding_frame = none
}

// Goes back to League and lets the cursors go, since positions mean nothing once the games on the
// trace have changed.
pub fn return_to_league() {
  glide.stop()
  @gliding_frame = none
  @chosen_sight = none
  cursors.release()
}

// Goes straight to a game, leaving the team that's followed if it didn't play.
pub fn show(entry: Entry) {
  if @viewpoint.side_in(entry.game) is none { @followed_team = "" }
  if @trace.span_of(entry) is some(span) { jump_to(Sight.at(@trace, :game, heart_of(span))) }
}

// An empty name follows the whole league.
pub fn follow(name: Str) {
  bookmark = Bookmark(@sight, @trace)
  @followed_team = name
  return_to_league()
  @chosen_sight = bookmark.sight_in(@trace)
}
