// The dialog in which the secretary says how many games a season's matches have.
import widgets/dialog
import ./books
import ./fixture { read_match_games }
import ./league_menu
import ./reading

fn as_saved(season: Str) -> Text {
  books.league.games_in_a_match(season).map(games => "{games}") else ""
}

pub view MatchGamesForm(on.close) {
  var season = copy reading.latest_season
  var typed = as_saved(reading.latest_season)
  var was_refused = false

  fn choose(name: Str) {
    @season = name
    @typed = as_saved(name)
    @was_refused = false
  }

  fn save() {
    games = read_match_games(@typed) catch _ {
      @was_refused = true
      return Window.focus("match-games")
    }

    if await league_menu.may_change() { books.set_games_in_a_match(@season, games) }
    await on.close()
  }

  <dialog.Dialog aria-label="Set the games in a match" on.close={on.close()}>
    <form novalidate on.submit={await save()}>
      <h2>"How long is a match?"</h2>
      <label>
        "Season"
        <select value={@season} on.change={choose(value)}>
          for name in books.seasons { <option value={name}>{name}</option> }
        </select>
      </label>
      <label>
        "Games in a match"
        <input
          id="match-games"
          inputmode="numeric"
          autocomplete="off"
          autofocus
          aria-invalid={@was_refused}
          value={edit @typed}
          on.input={@was_refused = false}
        />
      </label>
      <small class="muted">"If it’s blank, a match has as many games as are entered."</small>
      if @was_refused {
        <p class="danger" role="alert">"A match has from 1 to 15 games. Or leave it blank."</p>
      }
      <footer>
        <button type="button" on.click={on.close()}>"Cancel"</button>
        <button class="primary">"Save"</button>
      </footer>
    </form>
  </dialog.Dialog>
}
