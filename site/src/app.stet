import ./books
import ./chart { Chart }

view Page() {
  <main class="page">
    <header class="masthead">
      <hgroup>
        <h1>"Where the Match " <em>"Turned"</em></h1>
        <p>{books.league.name}</p>
      </hgroup>
    </header>
    <section class="table-top dark" aria-label="The trace">
      <Chart/>
    </section>
  </main>
}
