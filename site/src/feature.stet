// The game that the reader has gone to, or else the greatest comeback in view.
import ./board { Board }
import ./chart
import ./cursors
import ./deal_table { DealTable }
import ./editor
import ./game { Side }
import ./reading
import ./report
import ./words

live index = reading.sight.featured(reading.trace)
live span = reading.trace.spans[@index]

// The board follows the pointer, or else the later cursor, while that's within the game.
live counted: Size = if chart.pointed is some(position)
    and @span.place_at(position) is some(place) {
  place + 1
} else if @span.start <= cursors.later <= @span.end() {
  @span.counted_at(cursors.later)
} else {
  @span.story.size()
}

live heading = if reading.sight.chosen() is none and @span.story.verdict() is not none {
  "The greatest comeback in view"
} else {
  "How it went"
}

pub view Feature() {
  story = @span.story

  <section class="panel feature" aria-labelledby="feature">
    <header>
      <h2 id="feature">{@heading}</h2>
      <div class="row">
        if reading.sight.level != :game {
          <button class="small" on.click={reading.open_game(@index)}>"Zoom to this game"</button>
        }
        <button class="small" on.click={editor.correct(reading.trace.entry_at(@index))}>
          "Edit scores"
        </button>
      </div>
    </header>
    <p class="report">{report.sentences(story).join(" ")}</p>
    <figure>
      <div class="players">
        for side in Side.all {
          <p class="player {side.name}">
            <i></i>
            <span class="name">{story.game.player(side) else story.game.name(side)}</span>
            if story.game.player(side) is not none {
              <small class="muted">{story.game.name(side)}</small>
            }
            <b>"{story.race.scores[@counted].of(side)}"</b>
            <span class="muted">{words.percent(story.chance(side, @counted))}</span>
          </p>
        }
      </div>
      <Board race={story.race} counted={@counted}/>
      <figcaption class="muted">
        {words.moment(reading.trace, @span.start + @counted, by_player: true)}
      </figcaption>
    </figure>
    <DealTable span={@span}/>
    <small class="muted">
      "Each deal’s " <b class="kind-play">"play"</b> ", " <b class="kind-hand">"hand"</b> " and "
      <b class="kind-crib">"crib"</b> ", and its swing for {words.player(story.game, @span.top)}. "
      "“6 of 8” is one count of 8, of which 6 were needed to win. "
      "Points that are struck out came too late to count."
    </small>
  </section>
}
