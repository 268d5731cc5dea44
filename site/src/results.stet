// Every game on the trace, in a table to search and sort.
import fields
import time
import extra/data_table { DataTable }
import ./reading
import ./trace { Span }
import ./words

data Result is fields.Fields {
  index: Int,
  date: time.Date,
  title: Text,
  occasion: Text,
  season: Text,
  home: Text,
  away: Text,
  score: Text,
  lowest: Int?,
  turned_on: Text,
}

fn result_of(index: Size, span: Span) -> Result {
  (game, verdict, score) = (span.story.game, span.story.verdict(), span.story.race.final_score())
  Result {
    index,
    date: game.date,
    title: words.game_title(reading.trace, span),
    occasion: words.occasion(reading.trace, span),
    season: game.season,
    home: game.home,
    away: game.away,
    score: "{score.home}–{score.away}",
    lowest: verdict.map(it => Int(it.lowest)),
    turned_on: verdict.map(it => words.count_title(span.story, it.turning_point))
      else "Not finished",
  }
}

pub view Results() {
  live columns = [
    data_table.column("date", "Date"),
    data_table.column("season", "Season", filter: true),
    data_table.column("home", "Home"),
    data_table.column("away", "Away"),
    data_table.column("score", "Score", sortable: false, numeric: true),
    data_table.column("lowest", "Won from", searchable: false),
    data_table.column("turned_on", "Turned on", sortable: false),
  ]
  live rows = List.filled_by(reading.trace.spans.size, it => result_of(it, reading.trace.spans[it]))
  live table = data_table.table(@rows, row => "{row.index}", @columns, default_sort: "-date")

  <DataTable table={@table} label="Results" class="results">
    view cell(row, field) {
      match field {
        "date" => <button
          class="link"
          aria-label="Zoom to {row.title}, {words.day(row.date)}"
          on.click={reading.open_game(row.index)}
        >
          {row.occasion}
        </button>
        "lowest" => if row.lowest is some(lowest) { "{words.percent(lowest)}" }
        else => "{@table.cell_text(row, field)}"
      }
    }
  </DataTable>
}
