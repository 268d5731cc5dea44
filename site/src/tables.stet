// The teams' table and the players', for the latest season in view.
import fields
import extra/data_table { Query }
import ./books
import ./reading
import ./standings { player_table, team_table }
import ./words

pub view Tables() {
  <div class="panels">
    <section class="panel" aria-labelledby="team-table">
      <h2 id="team-table">"Teams, {reading.latest_season}"</h2>
      <Teams/>
      <small class="muted">
        "Matches played, won, drawn and lost, and games for and against. A win is 2 points and a "
        "draw is 1. An open match adds only its finished games."
      </small>
    </section>
    <section class="panel" aria-labelledby="player-table">
      <h2 id="player-table">"Players, {reading.latest_season}"</h2>
      <Players/>
      <small class="muted">
        "Games won and lost, and what those games did to their team’s chances of its matches. "
        "Points and hands are as pegged, so they stop where a game was won. A crib isn’t a hand."
      </small>
    </section>
  </div>
}

data TeamRow is fields.Fields {
  team: Text,
  played: Int,
  won: Int,
  drawn: Int,
  lost: Int,
  games_for: Int,
  games_against: Int,
  points: Int,
}

view Teams() {
  live columns = [
    ("team", "Team"),
    ("played", "Played"),
    ("won", "Won"),
    ("drawn", "Drawn"),
    ("lost", "Lost"),
    ("games_for", "For"),
    ("games_against", "Against"),
    ("points", "Points"),
  ].map(((field, label)) => data_table.column(field, label, sortable: false))
  live rows = team_table(books.stories, reading.latest_season).map(line => TeamRow {
    team: line.team,
    played: line.played(),
    won: line.won,
    drawn: line.drawn,
    lost: line.lost,
    games_for: line.games_for,
    games_against: line.games_against,
    points: line.points(),
  })

  live table = data_table.table(@rows, row => row.team, @columns)

  <data_table.Table table={@table} label="League table" cards={false} class="standings team-table">
    view cell(row, field) {
      if field == "points" { <b>"{row.points}"</b> } else { "{@table.cell_text(row, field)}" }
    }
  </data_table.Table>
  if @table.page_count > 1 { <data_table.Footer table={@table}/> }
}

data PlayerRow is fields.Fields {
  player: Text,
  team: Text,
  won: Int,
  lost: Int,
  swing: Int,
  points: Int,
  average_hand: Int?,
  best_hand: Int?,
}

view Players() {
  var query = Query { page_size: 10 }

  live columns = [
    ("player", "Player"), ("team", "Team"), ("won", "Won"), ("lost", "Lost"),
    ("swing", "Match swing"), ("points", "Points"), ("average_hand", "Average hand"),
    ("best_hand", "Best hand"),
  ].map(((field, label)) => data_table.column(field, label, sortable: false))
  live rows = player_table(books.stories, reading.latest_season).map(it => PlayerRow {
    player: it.player,
    team: it.team,
    won: it.won,
    lost: it.lost,
    swing: it.swing,
    points: it.points,
    average_hand: it.average_hand(),
    best_hand: it.best_hand(),
  })

  live table = data_table.table(
    @rows,
    row => "{row.team}\n{row.player}",
    @columns,
    @query,
    on.query: @query = value,
  )

  <data_table.Table
    table={@table}
    label="Players’ table"
    empty="No game in this season names a player."
    cards={false}
    class="standings player-table"
  >
    view cell(row, field) {
      match field {
        "swing" => <b>{words.signed(row.swing)}</b>
        "points" => "{row.points.with_commas()}"
        "average_hand" => "{row.average_hand.map(it => words.tenths(it)) else "–"}"
        "best_hand" => "{row.best_hand.map(it => "{it}") else "–"}"
        else => "{@table.cell_text(row, field)}"
      }
    }
  </data_table.Table>
  if @rows.size > 10 { <data_table.Footer table={@table}/> }
}
