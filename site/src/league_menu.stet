// What can be done with the league as a whole.
import browser
import icons { Icon }
import uploads
import widgets/dialog
import widgets/menus { Menu, MenuItem }
import widgets/toasts
import ./books
import ./league { League }
import ./league_file
import ./match_games { MatchGamesForm }
import ./words

type Task = start | rename | open | match_games

var current: Task? = none

pub fn start_league() { @current = :start }

pub fn ask_match_games() { @current = :match_games }

action download() {
  queue if running

  league = await books.newest_league()
  Files.download(File([league_file.write(league)], "{league.name}.csv", type: "text/csv"))
}

// Undo lasts only until the page is closed, so games that someone entered aren't replaced without
// asking. Another tab may change the league while the question is open, and it's then asked again.
pub fn may_replace() -> Bool {
  claim if result {
    books.has_games_to_lose() returned false or dialog.confirm returned true
  }

  while await books.has_games_to_lose() {
    asked_about = copy books.league
    if not await confirm_replacing() { return false }
    if await books.newest_league() == asked_about { return true }
  }

  true
}

// The sample stands in for a league that can't be read, so saving a change to it replaces that.
pub fn may_change() -> Bool {
  await books.catch_up()
  not books.is_unreadable or await may_replace()
}

fn confirm_replacing() -> Bool {
  (name, advice) = if books.is_unreadable {
    ("the league that can’t be read", "Undo won’t bring this one back.")
  } else {
    (copy books.league.name, "To keep this one’s games, download them first.")
  }

  await dialog.confirm(
    "Replace {name}?",
    detail: "This browser keeps one league. {advice}",
    accept: "Replace it",
    is_destructive: true,
  )
}

action show_sample() {
  skip if running

  // The sample already stands in for a league that can't be read, so there's nothing to do.
  await books.catch_up()
  if books.is_unreadable { return }
  if await may_replace() { books.use_sample() }
}

pub view LeagueMenu() {
  <Menu>
    view label() { "League file" <Icon name={icons.chevron_down}/> }
    <MenuItem disabled={books.league.games.is_empty()} on.click={download()}>
      "Download as CSV"
    </MenuItem>
    <MenuItem on.click={@current = :open}>"Open a CSV file…"</MenuItem>
    <MenuItem on.click={@current = :rename}>"Rename the league…"</MenuItem>
    <MenuItem disabled={books.league.games.is_empty()} on.click={ask_match_games()}>
      "Games in a match…"
    </MenuItem>
    <MenuItem on.click={start_league()}>"Start a new league…"</MenuItem>
    <MenuItem on.click={show_sample()}>"Show the sample league"</MenuItem>
  </Menu>
  match @current {
    some(:start) => <Naming is_new/>
    some(:rename) => <Naming is_new={false}/>
    some(:open) => <Opening/>
    some(:match_games) => <MatchGamesForm on.close={@current = none}/>
    none => {}
  }
}

view Naming(is_new: Bool) {
  var name = if is_new { "" } else { copy books.league.name }

  live title = if is_new { "Start a new league" } else { "Rename the league" }

  fn finish() {
    if not is_new {
      if await may_change() { books.rename(@name.trim()) }
    } else if await may_replace() {
      books.replace_league(League { name: @name.trim() })
    }

    @current = none
  }

  <dialog.Dialog aria-label={@title} on.close={@current = none}>
    <form on.submit={await finish()}>
      <h2>{@title}</h2>
      <label>"League’s name" <input value={edit @name}/></label>
      <footer>
        <button type="button" on.click={@current = none}>"Cancel"</button>
        <button class="primary" disabled={@name.is_blank()}>
          if is_new { "Start" } else { "Rename" }
        </button>
      </footer>
    </form>
  </dialog.Dialog>
}

view Opening() {
  var complaint = ""

  action open(files: List<File>) {
    skip if running

    text = await Files.read_text(files.first() else return) else {
      @complaint = "That isn’t a text file. In a spreadsheet, save it as “CSV UTF-8”."
      return
    }

    contents = league_file.read(text) catch bad {
      @complaint = bad.message
      return
    }

    if await may_replace() {
      books.replace_league(contents.league)
      toasts.show("Opened {contents.league.games.size.with_noun("game", "games")}.")
      if not contents.unanswered.is_empty() {
        toasts.show(words.given_to_non_dealer(contents.unanswered), kind: :warning, duration: 0s)
      }

      if not contents.ignored.is_empty() {
        toasts.show(words.ignored_columns(contents.ignored), kind: :warning, duration: 0s)
      }
    }

    @current = none
  }

  <dialog.Dialog aria-label="Open a CSV file" class="stack" on.close={@current = none}>
    <h2>"Open a CSV file"</h2>
    <uploads.DropZone class="empty" on.files={open(value)}>
      <p>"Drop the secretary’s file here. It takes the place of the league that’s open."</p>
      <uploads.FileButton accept=".csv,text/csv" multiple={false} on.files={open(value)}>
        "Choose a file"
      </uploads.FileButton>
    </uploads.DropZone>
    if @complaint != "" { <p class="alert danger" role="alert">{@complaint}</p> }
    <button on.click={@current = none}>"Cancel"</button>
  </dialog.Dialog>
}
