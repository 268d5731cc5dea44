// The league that's saved in this browser, and all that's worked out from it.
import router
import storage
import extra/undo
import ./fixture { MatchGames }
import ./game { Game }
import ./keeper
import ./league { Entry, League }
import ./reading
import ./records { Records }
import ./sample { sample_league }
import ./saved { Saved }
import ./trace { stories_of }

const undo_steps = 30

live saved = storage.slot(keeper.key, Saved {}, on.outside_change: hear_outside_change())
var history = undo.History<Saved>.new(undo_steps)

pub live league = @saved.value.league else sample_league
live is_untouched = @saved.value.league is none
pub live is_sample = @is_untouched or @saved.value.is_sample
pub live is_unreadable = @saved.is_unreadable
pub live has_failed = @saved.has_failed
pub live is_at_risk = keeper.has_failed and not @has_failed and @saved.found is not none
pub live can_undo = @history.can_undo()
pub live can_redo = @history.can_redo()

pub live teams = @league.teams()
pub live seasons = @league.seasons()
pub live records = Records(@league.games)
pub live stories = stories_of(@league, @records)

task guard_unsaved_changes {
  run while @has_failed

  await router.ask_before_leaving("Leave, and lose the changes that couldn’t be saved?")
}

task settle_on_opening { settle() }

// Once a save has failed, the slot would take a write of the keeper's for another tab's, and never
// save again.
fn settle() {
  if not @has_failed { keeper.settle() }
}

// A crash may have set the league back, and a tab that was asleep may have missed another's save.
// So this comes before any decision.
pub fn catch_up() {
  settle()
  _ = await keeper.is_settled()
  @saved.read_again()
}

// Waits to see whether the change that was just made would outlast a crash.
pub fn is_safe() -> Bool {
  not @has_failed and keeper.revision is not none and await keeper.is_settled()
}

pub fn newest_league() -> League {
  await catch_up()
  @league
}

pub fn has_games_to_lose() -> Bool {
  await catch_up()
  @is_unreadable or not (@is_untouched or @league.games.is_empty())
}

// After another tab's change, an undo would erase its work.
fn hear_outside_change() {
  @history.clear()
  reading.start_over()
  settle()
}

// Returns whether the game took the place of `original`.
pub fn put(game: Game, original: Entry?) -> Bool {
  remember()
  save(it => it.put(game, original))
}

// Returns whether the game was still there.
pub fn remove(entry: Entry) -> Bool {
  remember()
  save(it => it.remove(entry))
}

pub fn rename(name: Str) {
  remember()
  save(it => it.rename(name))
}

// No game moves on the trace, so the reader keeps their place.
pub fn set_games_in_a_match(season: Str, games: MatchGames?) {
  record_for_undo()
  save(it => it.set_games_in_a_match(season, games))
}

pub fn replace_league(league: League) {
  remember()
  overwrite(Saved { league })
}

pub fn use_sample() {
  remember()
  overwrite(Saved {})
}

// Once a save has failed, the slot keeps this tab's copy and hears no other tab. Its `set` would
// then write over whatever they had saved since, where `change` fails again.
fn overwrite(value: Saved) { save(it => it = value) }

fn save<R: Owned>(make_change: pure fn(edit Saved) -> R) -> R {
  latest = copy keeper.revision
  answer = @saved.change(it => it.revise(latest, make_change))
  settle()
  answer
}

fn remember() {
  record_for_undo()
  reading.start_over()
}

fn record_for_undo() {
  @saved.read_again()
  @history.record(copy @saved.value)
}

pub fn undo_change() {
  @saved.read_again()
  var value = copy @saved.value
  if @history.undo(edit value) { overwrite(value) }
  reading.start_over()
}

pub fn redo_change() {
  @saved.read_again()
  var value = copy @saved.value
  if @history.redo(edit value) { overwrite(value) }
  reading.start_over()
}
