// The top of the page, with the secretary's buttons.
import icons { Icon }
import ./books
import ./editor

pub view Masthead() {
  <header class="masthead">
    <hgroup>
      <h1>"Where the Match " <em>"Turned"</em></h1>
      <p><b>{books.league.name}</b> " · every game’s winning chances, count by count"</p>
    </hgroup>
    <div class="row">
      if books.can_undo or books.can_redo {
        <button class="ghost" disabled={not books.can_undo} on.click={books.undo_change()}>
          <Icon name={icons.undo_2}/>"Undo"
        </button>
        <button class="ghost" disabled={not books.can_redo} on.click={books.redo_change()}>
          <Icon name={icons.redo_2}/>"Redo"
        </button>
      }
      <button class="primary" on.click={editor.enter_game()}>
        <Icon name={icons.plus}/>"Enter a game"
      </button>
    </div>
  </header>
}
