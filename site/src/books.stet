// The league that's saved in this browser, and all that's worked out from it.
import router
import storage
import extra/undo
import ./game { Game }
import ./league { League }
import ./reading
import ./records { Records }
import ./sample { sample_league }
import ./saved { Saved }
import ./trace { stories_of }

const undo_steps = 30

live saved = storage.slot("league", Saved {}, on.outside_change: forget_history())
var history = undo.History<Saved>.new(undo_steps)

pub live league = @saved.value.league else sample_league
live is_untouched = @saved.value.league is none
pub live is_sample = @is_untouched or @saved.value.is_sample
pub live is_unreadable = @saved.is_unreadable
pub live has_failed = @saved.has_failed
pub live can_undo = @history.can_undo()
pub live can_redo = @history.can_redo()

pub live teams = @league.teams()
pub live records = Records(@league.games)
pub live stories = stories_of(@league, @records)

task guard_unsaved_changes {
  run while @has_failed

  await router.ask_before_leaving("Leave, and lose the changes that couldn’t be saved?")
}

// A tab that was asleep may have missed another's save, so this comes before any decision.
pub fn catch_up() { @saved.read_again() }

pub fn newest_league() -> League {
  catch_up()
  @league
}

pub fn has_games_to_lose() -> Bool {
  catch_up()
  @is_unreadable or not (@is_untouched or @league.games.is_empty())
}

// After another tab's change, an undo would erase its work.
fn forget_history() {
  @history.clear()
  reading.start_over()
}

// Returns whether the game took the place of `original`.
pub fn put(game: Game, original: Game?) -> Bool {
  remember()
  @saved.change(it => it.put(game, original))
}

// Returns whether the game was still there.
pub fn remove(game: Game) -> Bool {
  remember()
  @saved.change(it => it.remove(game))
}

pub fn rename(name: Str) {
  remember()
  @saved.change(it => it.rename(name))
}

pub fn replace_league(league: League) {
  remember()
  overwrite(Saved { league })
}

pub fn use_sample() {
  remember()
  overwrite(Saved {})
}

// Once a save has failed, the slot keeps this tab's copy and hears no other tab. Its `set` would
// then write over whatever they had saved since, where `change` fails again.
fn overwrite(value: Saved) { @saved.change(it => it = value) }

fn remember() {
  catch_up()
  @history.record(copy @saved.value)
  reading.start_over()
}

pub fn undo_change() {
  catch_up()
  var value = copy @saved.value
  if @history.undo(edit value) { overwrite(value) }
  reading.start_over()
}

pub fn redo_change() {
  catch_up()
  var value = copy @saved.value
  if @history.redo(edit value) { overwrite(value) }
  reading.start_over()
}
