import widgets/dialog
import widgets/toasts
import widgets/tooltips
import ./books
import ./chart { Chart }
import ./editor { Editor }
import ./feature { Feature }
import ./keeper
import ./league_file
import ./league_menu
import ./masthead { Masthead }
import ./match_panel { MatchPanel }
import ./night_picker { NightPicker }
import ./reading
import ./sheet { Sheet }
import ./shelf { Shelf }
import ./tables { Tables }
import ./toolbar { Toolbar }
import ./totals { Totals }

// Whichever handler does it, a league is replaced only with leave, and a game is saved only once
// its sheet has been checked.
claim before books.replace_league(_) { league_menu.may_replace() returned true }
claim before books.use_sample() { league_menu.may_replace() returned true }
claim before books.put(game, _) { Sheet.finish returned game }

// Any of these could write over a league that can't be read.
claim before books.put(_, _) { league_menu.may_change() returned true }
claim before books.remove(_) { league_menu.may_change() returned true }
claim before books.rename(_) { league_menu.may_change() returned true }
claim before books.set_games_in_a_match(_, _) { league_menu.may_change() returned true }

// A file is the league's only backup, so it's never made from a copy that may be out of date.
claim before league_file.write(league) { books.newest_league() returned league }

claim never uses Storage.set except [
  books.put,
  books.remove,
  books.rename,
  books.set_games_in_a_match,
  books.replace_league,
  books.use_sample,
  books.undo_change,
  books.redo_change,
  keeper.bring_level,
]

view Page() {
  <main class="page">
    <Masthead/>
    if reading.trace.spans.is_empty() { <NoGames/> } else { <Games/> }
  </main>
  <Editor/>
  <dialog.ConfirmDialog/>
  <toasts.ToastList/>
  <tooltips.Tooltips/>
}

view Games() {
  <section id="trace" class="table-top dark" aria-label="The trace">
    <Toolbar/>
    <Chart/>
    <NightPicker/>
  </section>
  <div class="panels">
    if reading.sight.level == :whole_match { <MatchPanel/> } else { <Feature/> }
    <Totals/>
  </div>
  <Tables/>
  <Shelf/>
}

view NoGames() {
  <section class="table-top dark no-games">
    <h2>"No games yet"</h2>
    <p>"Copy in a scorecard, deal by deal, and see where the game was won and lost."</p>
    <button class="primary" on.click={editor.enter_game()}>"Enter the first game"</button>
  </section>
}
