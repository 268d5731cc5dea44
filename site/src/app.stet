import widgets/tooltips
import ./books
import ./chart { Chart }
import ./feature { Feature }
import ./shelf { Shelf }
import ./toolbar { Toolbar }
import ./totals { Totals }

view Page() {
  <main class="page">
    <header class="masthead">
      <hgroup>
        <h1>"Where the Match " <em>"Turned"</em></h1>
        <p>{books.league.name}</p>
      </hgroup>
    </header>
    <section id="trace" class="table-top dark" aria-label="The trace">
      <Toolbar/>
      <Chart/>
    </section>
    <div class="panels">
      <Feature/>
      <Totals/>
    </div>
    <Shelf/>
    <tooltips.Tooltips/>
  </main>
}
