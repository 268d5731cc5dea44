// How the chances are worked out, and the records that they come from.
import fields
import extra/data_table
import ./books
import ./game { Part, most_points }
import ./records { Record, borrowed_deals }
import ./words

// The bars go at least this far, so that the five charts can be compared.
const best_hand = 29

pub view Method() {
  <div class="prose">
    <p>
      "After every count, the page works out each side’s chance of reaching the target first, as if "
      "every count to come were drawn at random from the league’s records below. It allows for whose "
      "deal it is and for the order of counting: the play, the non-dealer’s hand, the dealer’s hand, "
      "and last the crib. A " <b>"swing"</b> " is the change in that chance, in percentage points. "
      "So a poor hand is a swing to the other side, even though it scores."
    </p>
    <p>
      "Every team is taken to be as good as any other, and the chances know nothing of the cards. "
      "They’re steadied by {borrowed_deals} deals’ worth of usual six-card scoring, which matters only "
      "while a league is new. The count that wins a game is cut short, so it’s left out of the records. "
      "Each new game adds to them, so old chances may shift a little."
    </p>
  </div>
  <div class="records">
    for part in Part.all { <Histogram part={part} record={books.records.of(part)}/> }
  </div>
  <details>
    <summary>"The records in figures"</summary>
    <Figures/>
  </details>
}

data ScoreRow is fields.Fields { points: Int }

fn times_scored(part: Part, points: Int) -> Int { books.records.of(part).times[points] }

view Figures() {
  live columns = [data_table.column("points", "Points", sortable: false)] + Part.all.map(
    part => data_table.column(part.name, words.part_title(part), numeric: true, has_data: false)
  )
  live rows = List
    .filled_by(most_points + 1, points => ScoreRow { points })
    .filter(row => Part.all.any(part => times_scored(part, row.points) > 0))
  live table = data_table.table(@rows, row => "{row.points}", @columns)

  <data_table.Table
    table={@table}
    label="How often each score was made"
    empty="No records yet"
    cards={false}
    class="figures"
  >
    view cell(row, field) {
      match Part.from_name(field) {
        some(part) => "{times_scored(part, row.points).with_commas()}"
        none => <b>"{row.points}"</b>
      }
    }
  </data_table.Table>
  if @table.page_count > 1 { <data_table.Footer table={@table}/> }
}

view Histogram(part: Part, record: Record) {
  tallest = max(record.times.max() else 0, 1)
  widest = max(record.times.find_last_where(times => times > 0) else 0, best_hand)

  <figure class="kind-{part.kind.name}">
    <figcaption>
      <b>{words.part_title(part)}</b>
      <small>
        if record.average() is some(average) {
          "{average.to_fixed(1)} on average, from {record.size().with_noun("count", "counts")}"
        } else {
          "No records yet"
        }
      </small>
    </figcaption>
    <div class="histogram" aria-hidden="true">
      for points, times in record.times[..widest + 1] key points {
        <span data-tip="{points} scored {times.with_noun("time", "times")}">
          <i style.height="{100.0 * F64(times) / F64(tallest)}%"></i>
          if points % 10 == 0 { <small>"{points}"</small> }
        </span>
      }
    </div>
  </figure>
}
