// The wins from the least chances, each with its game in miniature.
import ./plot { point }
import ./reading
import ./story { Story, Verdict }
import ./words

const most_cards = 6

pub view Comebacks() {
  live season: Text? = if reading.seasons is [only] { only } else { none }
  live ranked = reading.trace.comebacks(
    reading.trace.indexes_between(0, reading.trace.length())
      .filter(index => @season is none or @season == reading.trace.spans[index].story.game.season)
  )

  <p class="scope muted">"In {@season else "every season"}"</p>
  if @ranked.is_empty() { <p class="empty">"No game has been finished yet."</p> }
  <ol class="comebacks">
    for comeback in @ranked[..min(@ranked.size, most_cards)] {
      span = reading.trace.spans[comeback.index]
      story = span.story
      verdict = story.verdict() else panic("a comeback is a finished game")
      <li>
        <button class="plain" on.click={reading.open_game(comeback.index)}>
          <span class="odds"><small>"won from"</small><b>{words.percent(verdict.lowest)}</b></span>
          <Sparkline story={story} verdict={verdict}/>
          <span class="who">
            <strong>{story.game.name(verdict.winner)}</strong>
            " beat {story.game.name(verdict.winner.other())}"
          </span>
          <small class="how">
            "{words.occasion(reading.trace, span)} · turned on {words.count_title(story, verdict.turning_point)}"
          </small>
        </button>
      </li>
    }
  </ol>
}

// The winner's chance, with the turning point picked out.
view Sparkline(story: Story, verdict: Verdict) {
  corners = List.filled_by(story.size() + 1, counted => {
    chance = story.chance(verdict.winner, counted)
    point(4.0 + 232.0 * F64(counted) / F64(story.size()), 64.0 - 0.06 * F64(chance))
  })

  turn = verdict.turning_point

  <svg viewBox="0 0 240 68" aria-hidden="true">
    <path class="even" d="M4 34H236"/>
    <path class="line" d="M{corners.join("L")}"/>
    <path
      class="turn kind-{story.race.counts[turn].part.kind.name}"
      d="M{corners[turn]}L{corners[turn + 1]}"
    />
  </svg>
}
