// The top of the page, with the secretary's buttons.
import icons { Icon }
import ./books
import ./editor
import ./league_menu { LeagueMenu }

pub view Masthead() {
  <header class="masthead">
    <hgroup>
      <h1>"Where the Match " <em>"Turned"</em></h1>
      <p><b>{books.league.name}</b> " · every game’s winning chances, count by count"</p>
    </hgroup>
    <div class="row">
      if books.can_undo or books.can_redo {
        <button class="ghost" disabled={not books.can_undo} on.click={books.undo_change()}>
          <Icon name={icons.undo_2}/>"Undo"
        </button>
        <button class="ghost" disabled={not books.can_redo} on.click={books.redo_change()}>
          <Icon name={icons.redo_2}/>"Redo"
        </button>
      }
      <LeagueMenu/>
      <button class="primary" on.click={editor.enter_game()}>
        <Icon name={icons.plus}/>"Enter a game"
      </button>
    </div>
  </header>
  if books.has_unsaved_changes {
    <p class="alert warning">
      "Your latest changes will be lost when this page is closed. "
      "To keep them, download the league from “League file”."
    </p>
  }
  if books.is_at_risk_in_a_crash {
    <p class="alert warning" role="alert">
      "This league couldn’t be moved to safer storage. It’s still kept in this browser, but a "
      "crash could lose the latest changes. To be sure of them, download it from “League file”."
    </p>
  }
  if books.is_unreadable {
    <p class="alert warning" role="alert">
      "The league that’s saved in this browser can’t be read, so this is the sample. "
      "If you have a CSV file of it, open that."
    </p>
  } else if books.is_sample {
    <p class="sample-note">
      "These games are made up, so try anything. "
      <button class="link" on.click={league_menu.start_league()}>"Start your own league"</button>
    </p>
  }
}
