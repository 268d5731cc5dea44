// What's in view, and the controls that change it.
import icons { Icon }
import ./books
import ./reading
import ./sight { Direction, Level }
import ./words

pub view Toolbar() {
  live caption = words.caption(reading.trace, reading.sight)

  <header>
    <hgroup aria-live="polite">
      <h2>{@caption.0}</h2>
      <p>{@caption.1}</p>
    </hgroup>
    <label class="follow">
      "Follow"
      <select value={reading.team} on.change={reading.follow(value)}>
        <option value="">"The whole league"</option>
        for team in books.teams { <option value={team}>{team}</option> }
      </select>
    </label>
    <nav aria-label="Zoom">
      <Step direction={:earlier}/>
      <div class="segmented">
        for level in Level.all {
          <button aria-pressed={reading.sight.level == level} on.click={show_level(level)}>
            {level.title}
          </button>
        }
      </div>
      <Step direction={:later}/>
    </nav>
  </header>
}

view Step(direction: Direction) {
  live label = if direction == :earlier { "Earlier" } else { "Later" }

  <button
    class="icon"
    aria-label={@label}
    data-tip={@label}
    disabled={reading.sight.beside(reading.trace, direction) is none}
    on.click={step(direction)}
  >
    <Icon name={if direction == :earlier { icons.chevron_left } else { icons.chevron_right }}/>
  </button>
}

pub fn show_level(level: Level) { reading.go_to(reading.sight.at_level(reading.trace, level)) }

pub fn step(direction: Direction) {
  if reading.sight.beside(reading.trace, direction) is some(next) { reading.go_to(next) }
}
