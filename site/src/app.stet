import widgets/dialog
import widgets/toasts
import widgets/tooltips
import ./chart { Chart }
import ./editor { Editor }
import ./feature { Feature }
import ./masthead { Masthead }
import ./reading
import ./shelf { Shelf }
import ./toolbar { Toolbar }
import ./totals { Totals }

view Page() {
  <main class="page">
    <Masthead/>
    if reading.trace.spans.is_empty() { <NoGames/> } else { <Games/> }
  </main>
  <Editor/>
  <dialog.ConfirmDialog/>
  <toasts.ToastList/>
  <tooltips.Tooltips/>
}

view Games() {
  <section id="trace" class="table-top dark" aria-label="The trace">
    <Toolbar/>
    <Chart/>
  </section>
  <div class="panels">
    <Feature/>
    <Totals/>
  </div>
  <Shelf/>
}

view NoGames() {
  <section class="table-top dark no-games">
    <h2>"No games yet"</h2>
    <p>"Copy in a scorecard, deal by deal, and see where the game was won and lost."</p>
    <button class="primary" on.click={editor.enter_game()}>"Enter the first game"</button>
  </section>
}
