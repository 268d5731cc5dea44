// The swings between the two cursors, totalled by kind and by team.
import fields
import extra/data_table
import ./books
import ./cursors
import ./reading
import ./swing_bars { SwingBars }
import ./words

live account = reading.trace.account(reading.viewpoint, cursors.earlier, cursors.later)
live games = reading.trace.indexes_between(cursors.earlier, cursors.later)

pub view Totals() {
  <section class="panel totals" aria-labelledby="totals">
    <header>
      <h2 id="totals">"Between the cursors"</h2>
      if cursors.are_pinned {
        <button class="small" on.click={cursors.release()}>"Reset cursors"</button>
      } else {
        <small class="muted">"Drag A and B to any two moments"</small>
      }
    </header>
    <dl class="ends">
      <dt>"From"</dt>
      <dd>{words.moment(reading.trace, cursors.earlier)}</dd>
      <dt>"To"</dt>
      <dd>{words.moment(reading.trace, cursors.later)}</dd>
    </dl>
    if reading.sight.level == :whole_match {
      <small class="muted">
        "These are swings in each game’s own chance, and not in the match’s."
      </small>
    }
    if @games.is_empty() {
      <p class="empty">"Nothing was counted between the cursors. Move them further apart."</p>
    } else {
      <Net/>
      <SwingBars label="Swings by kind" swings={@account.swings()} own={@account.own}/>
      <Teams/>
    }
  </section>
}

view Net() {
  <p class="net">
    <strong>{words.signed(@account.net())}</strong>
    if @games is [only] {
      span = reading.trace.spans[only]
      before = words.percent(span.story.chance(span.top, span.counted_at(cursors.earlier)))
      after = words.percent(span.story.chance(span.top, span.counted_at(cursors.later)))
      <span>
        "for {span.story.game.name(span.top)}, whose chance went from {before} to {after}"
      </span>
    } else {
      name = if reading.team.is_empty() { "the home sides" } else { reading.team }
      <span>
        "for {name} over {@games.size.with_commas()} games. A swing of 100 is worth one whole game."
      </span>
    }
  </p>
}

data TeamRow is fields.Fields { team: Text, points: Int, play: Int, hand: Int, crib: Int, net: Int }

fn row_of(team: Str) -> TeamRow {
  totals = reading.trace.account(:team(team), cursors.earlier, cursors.later)
  TeamRow {
    team,
    points: totals.points.total(),
    play: totals.swing(:play),
    hand: totals.swing(:hand),
    crib: totals.swing(:crib),
    net: totals.net(),
  }
}

fn has_played(team: Str) -> Bool {
  @games.any(index => {
    game = reading.trace.spans[index].story.game
    game.home == team or game.away == team
  })
}

view Teams() {
  live columns = [
    data_table.column("team", "Team", cell_class: "wrap"),
    data_table.column("points", "Pegged"),
    data_table.column("play", "Play"),
    data_table.column("hand", "Hands"),
    data_table.column("crib", "Crib"),
    data_table.column("net", "Swing"),
  ]
  live rows = books.teams.filter(team => has_played(team)).map(team => row_of(team))
  live table = data_table.table(@rows, row => row.team, @columns, default_sort: "-net")

  <data_table.Table table={@table} label="Swings by team" cards={false} class="teams">
    view cell(row, field) {
      match field {
        "team" => "{row.team}"
        "points" => "{row.points.with_commas()}"
        "play" => "{words.signed(row.play)}"
        "hand" => "{words.signed(row.hand)}"
        "crib" => "{words.signed(row.crib)}"
        else => <b>{words.signed(row.net)}</b>
      }
    }
  </data_table.Table>
  if @table.page_count > 1 { <data_table.Footer table={@table}/> }
  if not reading.team.is_empty() {
    <small class="muted">
      "The other teams’ rows count only their games against {reading.team}."
    </small>
  }
}
