// The teams' table and the players', for the latest season in view.
import fields
import extra/data_table { Query }
import ./books
import ./reading
import ./standings { player_table, team_table }
import ./words

pub view Tables() {
  <div class="panels">
    <section class="panel" aria-labelledby="team-table">
      <h2 id="team-table">"Teams, {reading.latest_season}"</h2>
      <Teams/>
      <small class="muted">
        "Matches played, won, drawn and lost, and games for and against. A win is 2 points and a "
        "draw is 1. An open match adds only its finished games."
      </small>
    </section>
    <section class="panel" aria-labelledby="player-table">
      <h2 id="player-table">"Players, {reading.latest_season}"</h2>
      <Players/>
      <small class="muted">
        "Games won and lost, and what those games did to their team’s chances of its matches. "
        "Points and hands are as pegged, so they stop where a game was won. A crib isn’t a hand. "
        "Choose one of the last four headings to order the players by it."
      </small>
    </section>
  </div>
}

data TeamRow is fields.Fields {
  team: Text,
  played: Int,
  won: Int,
  drawn: Int,
  lost: Int,
  games_for: Int,
  games_against: Int,
  points: Int,
}

view Teams() {
  live columns = [
    ("team", "Team"),
    ("played", "Played"),
    ("won", "Won"),
    ("drawn", "Drawn"),
    ("lost", "Lost"),
    ("games_for", "For"),
    ("games_against", "Against"),
    ("points", "Points"),
  ].map(((field, label)) => data_table.column(field, label, sortable: false))
  live rows = team_table(books.stories, reading.latest_season).map(line => TeamRow {
    team: line.team,
    played: line.played(),
    won: line.won,
    drawn: line.drawn,
    lost: line.lost,
    games_for: line.games_for,
    games_against: line.games_against,
    points: line.points(),
  })

  live table = data_table.table(@rows, row => row.team, @columns)

  <data_table.Table table={@table} label="League table" cards={false} class="standings team-table">
    view cell(row, field) {
      if field == "points" { <b>"{row.points}"</b> } else { "{@table.cell_text(row, field)}" }
    }
  </data_table.Table>
  if @table.page_count > 1 { <data_table.Footer table={@table}/> }
}

data PlayerRow is fields.Fields {
  player: Text,
  team: Text,
  won: Int,
  lost: Int,
  swing: Int,
  points: Int,
  average_hand: Int?,
  best_hand: Int?,
}

// A click on a heading would sort upwards, then downwards and then not at all, and with Shift it
// would add to the order. Here the order is always by the latest heading alone, greatest first.
fn greatest_first(asked: Query, current: Query) -> Query {
  sort = data_table.read_sorts(asked.sort).last().map(it => "-{it.field}") else current.sort
  Query { ..asked, sort }
}

view Players() {
  var query = Query { sort: "-swing", page_size: 10 }

  live columns = [
    data_table.column("player", "Player", sortable: false),
    data_table.column("team", "Team", sortable: false),
    data_table.column("won", "Won", sortable: false),
    data_table.column("lost", "Lost", sortable: false),
    data_table.column("swing", "Match swing"),
    data_table.column("points", "Points"),
    data_table.column("average_hand", "Average hand"),
    data_table.column("best_hand", "Best hand"),
  ]

  // These come by match swing. The table leaves rows that tie in that order, and puts blanks last.
  live rows = player_table(books.stories, reading.latest_season).map(it => PlayerRow {
    player: it.player,
    team: it.team,
    won: it.won,
    lost: it.lost,
    swing: it.swing,
    points: it.points,
    average_hand: it.average_hand(),
    best_hand: it.best_hand(),
  })

  live table = data_table.table(
    @rows,
    row => "{row.team}\n{row.player}",
    @columns,
    @query,
    on.query: @query = greatest_first(value, @query),
  )

  <data_table.Table
    table={@table}
    label="Players’ table"
    empty="No game in this season names a player."
    cards={false}
    class="standings player-table"
  >
    view cell(row, field) {
      text = match field {
        "swing" => words.signed(row.swing)
        "points" => row.points.with_commas()
        "average_hand" => row.average_hand.map(it => words.tenths(it)) else "–"
        "best_hand" => row.best_hand.map(it => "{it}") else "–"
        else => @table.cell_text(row, field)
      }

      if @table.sort?.field == field { <b>{text}</b> } else { "{text}" }
    }
  </data_table.Table>
  if @rows.size > 10 { <data_table.Footer table={@table}/> }
}
