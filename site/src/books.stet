// The league that's saved in this browser, and all that's worked out from it.
import router
import storage
import extra/undo
import ./fixture { MatchGames }
import ./game { Game }
import ./keeper
import ./league { Entry, League }
import ./reading
import ./records { Records }
import ./sample { sample_league }
import ./saved { Saved }
import ./trace { stories_of }

const undo_steps = 30

live saved = storage.slot(keeper.key, Saved {}, on.outside_change: hear_outside_change())
var history = undo.History<Saved>.new(undo_steps)

pub live league = @saved.value.league else sample_league
live is_untouched = @saved.value.league is none
pub live is_sample = @is_untouched or @saved.value.is_sample
pub live is_unreadable = @saved.is_unreadable

// The working copy couldn't be stored, so the latest changes are only on this page.
pub live has_unsaved_changes = @saved.has_failed

// The working copy has every change, but the file may not, so a crash could lose some.
pub live is_at_risk_in_a_crash =
  keeper.is_out_of_step and not @has_unsaved_changes and @saved.found is not none

pub live can_undo = @history.can_undo()
pub live can_redo = @history.can_redo()

pub live teams = @league.teams()
pub live seasons = @league.seasons()
pub live records = Records(@league.games)
pub live stories = stories_of(@league, @records)

task guard_unsaved_changes {
  run while @has_unsaved_changes

  await router.ask_before_leaving("Leave, and lose the changes that couldn’t be saved?")
}

task settle_on_opening { settle() }

// Once a save has failed, the slot would take a write of the keeper's for another tab's, and never
// save again.
fn settle() {
  if not @has_unsaved_changes { keeper.settle() }
}

// A crash may have set the league back, and a tab that was asleep may have missed another's save.
// So this comes before any decision.
pub fn catch_up() {
  settle()
  _ = await keeper.is_settled()
  @saved.read_again()
}

// Waits to see whether the change that was just made would outlast a crash.
pub fn is_safe() -> Bool {
  not @has_unsaved_changes and keeper.revision is not none and await keeper.is_settled()
}

pub fn newest_league() -> League {
  await catch_up()
  @league
}

pub fn has_games_to_lose() -> Bool {
  await catch_up()
  @is_unreadable or not (@is_untouched or @league.games.is_empty())
}

// After another tab's change, an undo would erase its work.
fn hear_outside_change() {
  @history.clear()
  reading.return_to_league()
  settle()
}

// Returns whether the game took the place of `original`.
pub fn put(game: Game, original: Entry?) -> Bool {
  record_for_undo()
  reading.return_to_league()
  save(it => it.put(game, original))
}

// Returns whether the game was still there.
pub fn remove(entry: Entry) -> Bool {
  record_for_undo()
  reading.return_to_league()
  save(it => it.remove(entry))
}

pub fn rename(name: Str) {
  record_for_undo()
  reading.return_to_league()
  save(it => it.rename(name))
}

// No game moves on the trace, so the reader keeps their place.
pub fn set_games_in_a_match(season: Str, games: MatchGames?) {
  record_for_undo()
  save(it => it.set_games_in_a_match(season, games))
}

pub fn replace_league(league: League) {
  record_for_undo()
  reading.return_to_league()
  overwrite(Saved { league })
}

pub fn use_sample() {
  record_for_undo()
  reading.return_to_league()
  overwrite(Saved {})
}

// Once a save has failed, the slot keeps this tab's copy and hears no other tab. Its `set` would
// then write over whatever they had saved since, where `change` fails again.
fn overwrite(value: Saved) { save(it => it = value) }

fn save<R: Owned>(make_change: pure fn(edit Saved) -> R) -> R {
  latest = copy keeper.revision
  answer = @saved.change(it => it.revise(latest, make_change))
  settle()
  answer
}

fn record_for_undo() {
  @saved.read_again()
  @history.record(copy @saved.value)
}

pub fn undo_change() {
  step_through_history((steps, value) => steps.undo(edit value))
}

pub fn redo_change() {
  step_through_history((steps, value) => steps.redo(edit value))
}

// `step` changes the value to an earlier or a later one, and returns whether there was one.
fn step_through_history(step: fn(edit undo.History<Saved>, edit Saved) -> Bool) {
  @saved.read_again()
  var value = copy @saved.value
  if step(edit @history, edit value) { overwrite(value) }
  reading.return_to_league()
}
