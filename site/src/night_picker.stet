// Finds a night by its date, and lists the matches of the night that's in view.
import ./nights { Night, night_at }
import ./reading
import ./sight { Sight }
import ./trace { gap }
import ./words

// There's none while the view takes in more than one night.
live night: Night? = {
  nearest = night_at(reading.nights, reading.sight.frame.middle())
  (from, to) = reading.sight.edges()
  if nearest.start - gap <= from and to <= nearest.end + gap { nearest } else { none }
}

live seasons = Set.of(reading.nights.map(it => it.season)).keys()

fn choose(first: Str) {
  chosen = reading.nights.first_where(it => "{it.first}" == first) else return
  reading.go_to(Sight.of_night(chosen))
}

fn is_open(index: Size) -> Bool {
  not reading.sight.level.is_wide and reading.sight.middle_game(reading.trace).match_index == index
}

pub view NightPicker() {
  <div class="nights">
    <label>
      "Night"
      <select value={@night.map(it => "{it.first}") else ""} on.change={choose(value)}>
        <option value="" disabled>"Choose a date"</option>
        for season in @seasons {
          <optgroup label={season}>
            for it in reading.nights.filter(it => it.season == season) {
              <option value="{it.first}">{words.day(it.date)}</option>
            }
          </optgroup>
        }
      </select>
    </label>
    if @night is some(shown) {
      for index in shown.first..shown.first + shown.size {
        <button
          class="small"
          aria-current={is_open(index)}
          on.click={reading.go_to(Sight.of_match(reading.trace, reading.trace.matches[index]))}
        >
          {words.match_score(reading.trace.matches[index].story)}
        </button>
      }
    } else {
      <small>"Choose a night, or click its date above, to see its matches."</small>
    }
  </div>
}
