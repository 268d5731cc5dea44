// The match that the reader has gone to.
import fields
import extra/data_table
import ./league_menu
import ./reading
import ./report
import ./swing_bars { SwingBars }
import ./trace { MatchSpan }
import ./words

pub view MatchPanel() {
  live shown = reading.sight.middle_match(reading.trace)

  (story, top) = (@shown.story, @shown.top)
  (opening, last) = (story.chance(top, 0, 0), story.last_chance(top))
  name = story.fixture.name(top)

  <section class="panel match" aria-labelledby="match">
    <header>
      <h2 id="match">"How the match went"</h2>
      <button class="small" on.click={league_menu.ask_match_games()}>"Set games in a match"</button>
    </header>
    <p class="report">{report.match_sentences(story).join(" ")}</p>
    <Games shown={@shown}/>
    <p class="net">
      <strong>{words.signed(last - opening)}</strong>
      <span>
        "for {name}, whose match chance went from {words.percent(opening)} to {words.percent(last)}"
      </span>
    </p>
    <SwingBars label="Match swings by kind" swings={story.swings_by_kind(top)}/>
    <small class="muted">
      "The chances and swings are for {name}. A draw counts as half a win."
    </small>
  </section>
}

data GameRow is fields.Fields {
  number: Int,
  home: Text,
  away: Text,
  score: Text,
  is_finished: Bool,
  chance: Text,
  swing: Text,
}

fn rows_of(shown: MatchSpan) -> List<GameRow> {
  List.filled_by(shown.story.games.size, number => {
    story = shown.story.games[number]
    score = story.race.final_score()
    GameRow {
      number: number + 1,
      home: story.game.home_player else "–",
      away: story.game.away_player else "–",
      score: "{score.home}–{score.away}",
      is_finished: story.race.winner() is not none,
      chance: words.percent(shown.story.chance(shown.top, number, story.size())),
      swing: words.signed(shown.story.game_swing(shown.top, number)),
    }
  })
}

view Games(shown: MatchSpan) {
  live columns = [
    data_table.column("number", "Game", sortable: false),
    data_table.column("home", shown.story.fixture.home, sortable: false),
    data_table.column("away", shown.story.fixture.away, sortable: false),
    data_table.column("score", "Score", sortable: false, numeric: true),
    data_table.column("chance", "Chance after", sortable: false, numeric: true),
    data_table.column("swing", "Match swing", sortable: false, numeric: true),
  ]
  live table = data_table.table(rows_of(shown), row => "{row.number}", @columns)

  <data_table.Table table={@table} label="Game by game" cards={false} class="games">
    view cell(row, field) {
      match field {
        "number" => <button
          class="link"
          aria-label="Zoom to game {row.number}"
          on.click={reading.open_game(shown.first + row.number - 1)}
        >
          "{row.number}"
        </button>
        "score" => {
          <span class="score">{row.score}</span>
          if not row.is_finished { <small>" (unfinished)"</small> }
        }
        "swing" => <b>{row.swing}</b>
        else => "{@table.cell_text(row, field)}"
      }
    }
  </data_table.Table>
}
