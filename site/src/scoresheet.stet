// The deals of the game that's being entered, with the score so far.
import icons { Icon }
import ./game { Game, Part, Side, counts_in_a_deal, dealer_of }
import ./race { Race, contested_deal }
import ./sheet { Field, Row, Sheet, order_matters }
import ./words

pub fn field_id(field: Field) -> HtmlName {
  match field {
    :top(box) => "sheet-{box.name.replace("_", "-")}"
    :cell(deal, part) => "cell-{deal}-{Int(part)}"
    :first_out => "first-out-home"
  }
}

pub view Scoresheet(edit sheet: Sheet) {
  live game = @sheet.so_far()
  live race = Race.of(@game)
  live unanswered = @sheet.unanswered_deal()

  fn remove(deal: Size) {
    _ = @sheet.rows.remove(deal)
    @sheet = @sheet.with_room()
  }

  <div class="scoresheet" tabindex="-1" on.input={@sheet = @sheet.with_room()}>
    <div class="line titles" aria-hidden="true">
      <span>"Deal"</span>
      for part in Part.all {
        <span class="kind-{part.kind.name}">{words.part_title(part)}</span>
      }
      <span class="score">"Score"</span>
    </div>
    for deal, _ in @sheet.rows key deal {
      <Line
        row={edit @sheet.rows[deal]}
        deal={deal}
        game={@game}
        race={@race}
        is_unanswered={@unanswered == some(deal)}
        on.remove={remove(deal)}
      />
    }
  </div>
  <p class="standing" role="status">
    score = words.score(@game, @race.final_score())
    if @unanswered is some(deal) {
      before = words.score(@game, @race.scores[deal * counts_in_a_deal])
      "{before} before deal {deal + 1}. Say who pegged out first."
    } else if @race.winner() is some(winner) {
      <b>"{@game.name(winner)} win. "</b>
      "{score}. Any points after the winning count are struck out."
    } else {
      "{score}. The game goes on, and you can save it unfinished."
    }
  </p>
}

view Line(edit row: Row, deal: Size, game: Game, race: Race, is_unanswered: Bool, on.remove) {
  // Tab goes straight from the crib to the next deal, so it's Shift + Tab that stops at Remove.
  var is_in_crib = false

  live first = deal * counts_in_a_deal
  live dealer = dealer_of(deal, game.first_dealer)

  fn is_too_late(part: Part) -> Bool {
    if is_unanswered and part.kind == :play { return false }
    taken = race.counts.any(count => count.deal == deal and count.part == part)
    race.winner() is not none and not taken
  }

  // Enter moves on, as on a till. Beyond the last cell there's nothing to move to.
  fn move_on(part: Part) {
    next = @first + Int(part) + 1
    Window.focus(field_id(:cell(next / counts_in_a_deal, Part.all[next % counts_in_a_deal])))
  }

  <div class="line" role="group" aria-label="Deal {deal + 1}">
    <b>"{deal + 1}"</b>
    for part in Part.all {
      <label class="kind-{part.kind.name}" class.late={is_too_late(part)}>
        <small>
          {game.name(if part.is_dealers { @dealer } else { @dealer.other() })}
        </small>
        <input
          id={field_id(:cell(deal, part))}
          aria-label="Deal {deal + 1}, {words.part_title(part).lower_ascii()}"
          aria-invalid={@row.mistake(part) is not none}
          inputmode="numeric"
          enterkeyhint="next"
          autocomplete="off"
          value={edit @row.cells[Int(part)]}
          on.focus={@is_in_crib = part == :crib}
          on.blur={@is_in_crib = false}
          on.keydown.enter.prevent={move_on(part)}
        />
      </label>
    }
    <span class="score">
      if @first < race.counts.size and not is_unanswered {
        score = race.scores[min(@first + counts_in_a_deal, race.counts.size)]
        "{score.home}–{score.away}"
      }
    </span>
    if not @row.is_blank() {
      <button
        type="button"
        class="ghost icon small"
        tabindex={if @is_in_crib { -1 } else { 0 }}
        aria-label="Remove deal {deal + 1}"
        on.click={on.remove()}
      >
        <Icon name={icons.x}/>
      </button>
    }
  </div>
  if Part.all.filter_map(part => @row.mistake(part)).first() is some(mistake) {
    <p class="aside danger">{mistake}</p>
  }
  if contested_deal(game) == some(deal) {
    <fieldset class="aside question">
      <legend>"Both sides could peg out in this play. Who pegged out first?"</legend>
      for side in Side.all {
        <label>
          <input
            type="radio"
            id="first-out-{side.name}"
            name="first-out"
            checked={not is_unanswered and @row.first_out == some(side)}
            on.change={@row.answer(side, @dealer)}
          />
          {game.name(side)}
        </label>
      }
    </fieldset>
  } else if @row.dealer_pegged_first or order_matters(race, game, deal) {
    <label class="aside order">
      <input type="checkbox" checked={edit @row.dealer_pegged_first}/>
      <span>
        "The order matters in this play. Tick if {game.name(@dealer)} pegged these points before "
        "{game.name(@dealer.other())} pegged the last of theirs."
      </span>
    </label>
  }
}
