// The dialog in which the secretary enters a game, or corrects one.
import browser
import locale
import router
import text_search
import widgets/combobox { Combobox }
import widgets/dialog
import widgets/toasts
import ./books
import ./game { Game, Side }
import ./league { Entry }
import ./league_menu
import ./names { known_players }
import ./reading
import ./scoresheet { Scoresheet, field_id }
import ./sheet { Sheet, TopBox, typed_date }
import ./words

// `original` is none for a new game.
data Job { original: Entry?, sheet: Sheet }

var job: Job? = none

// This goes up when one sheet follows another, so that the form starts afresh.
var sheet_number = 0

pub fn enter_game() {
  today = locale.local_date(Clock.now())
  @job = Job { original: none, sheet: Sheet.blank(books.league, today) }
}

pub fn correct(original: Entry) { @job = Job { original, sheet: Sheet.of(original.game) } }

fn enter_next(game: Game) {
  @job = Job { original: none, sheet: Sheet.after(game) }
  @sheet_number += 1
  Window.focus(field_id(:top(:home_player)))
}

action announce(news: Text, kind: toasts.Kind) {
  overlap if running

  if await books.is_safe() { toasts.show(news, kind: kind) }
}

pub view Editor() {
  if @job is some(open) {
    <Form key={@sheet_number} original={open.original} start={open.sheet}/>
  }
}

view Form(original: Entry?, start: Sheet) {
  var sheet = start.with_room()
  var was_refused = false

  live title = if original is none { "Enter a game" } else { "Correct a game" }
  live is_changed = @sheet.without_room() != start.without_room()
  live problem = if @was_refused { @sheet.problem() } else { none }

  task guard_unsaved_work {
    run while @is_changed

    await router.ask_before_leaving("Leave without saving this game?")
  }

  action save(enters_next: Bool = false) {
    skip if running

    if not await league_menu.may_change() { return }
    game = @sheet.finish(books.league.games, original: original?.game) catch refusal {
      @was_refused = true
      return Window.focus(field_id(refusal.field))
    }

    @job = none
    if enters_next { enter_next(game) }
    entry = books.league.entry_if_put(game, original)
    was_replaced = books.put(game, original)
    reading.show(entry)
    if original is not none and not was_replaced {
      toasts.show(
        "Another tab had changed that game, so this was added beside it.",
        kind: :warning,
        duration: 0s,
      )
    } else {
      announce("Saved {words.fixture(game)}.", :success)
    }
  }

  fn delete(entry: Entry) {
    if not await league_menu.may_change() { return }
    @job = none
    if not books.remove(entry) {
      toasts.show("Another tab had changed that game, so it wasn’t deleted.", kind: :warning)
    } else {
      announce("Deleted {words.fixture(entry.game)}. Undo brings it back.", :info)
    }
  }

  action close() {
    skip if running

    if not @is_changed
        or await dialog.confirm(
          "Discard what you’ve typed?",
          accept: "Discard",
          decline: "Keep typing",
          is_destructive: true,
        ) {
      @job = none
    }
  }

  <dialog.AlertDialog class="editor" aria-label={@title} on.close={close()}>
    <form novalidate on.submit={save()}>
      <h2>{@title}</h2>
      if books.is_sample and original is none {
        <p class="muted">
          "This will go into the made-up sample. For real games, start your own league first."
        </p>
      }
      <Heading sheet={edit @sheet}/>
      <Scoresheet sheet={edit @sheet}/>
      <footer>
        if @problem is some(found) { <p class="problem danger" role="alert">{found.message}</p> }
        if original is some(entry) {
          <button type="button" class="ghost danger delete" on.click={await delete(entry)}>
            "Delete game"
          </button>
        }
        <button type="button" on.click={close()}>"Cancel"</button>
        <button type="button" on.click={save(enters_next: true)}>"Save and enter next"</button>
        <button class="primary">"Save game"</button>
      </footer>
    </form>
  </dialog.AlertDialog>
}

table label_of(box: TopBox) -> Str {
  :home         => "Home side"
  :away         => "Away side"
  :home_player  => "Home player"
  :away_player  => "Away player"
  :first_dealer => "First dealer"
  :date         => "Date"
  :season       => "Season"
  :target       => "Target"
}

view Heading(edit sheet: Sheet) {
  live names = @sheet.so_far()

  // These two keep the league from being searched again for each point that's typed.
  live home = copy @sheet.home
  live away = copy @sheet.away
  live home_players = known_players(@home, books.league.games)
  live away_players = known_players(@away, books.league.games)

  <div class="heading">
    for box in TopBox.all {
      <label>
        {label_of(box)}
        match box {
          :home => <NameBox box={box} text={edit @sheet.home} known={books.teams}/>
          :away => <NameBox box={box} text={edit @sheet.away} known={books.teams}/>
          :home_player => <NameBox box={box} text={edit @sheet.home_player} known={@home_players}/>
          :away_player => <NameBox box={box} text={edit @sheet.away_player} known={@away_players}/>
          :first_dealer => <select
            id={field_id(:top(box))}
            value={edit @sheet.first_dealer}
            on.keydown={move_on_at_enter(event, box)}
          >
            for side in Side.all { <option value={side.name}>{@names.name(side)}</option> }
          </select>
          // This has no `value`, since Stet would then empty it at a click while it was wrong.
          :date => <input
            id={field_id(:top(box))}
            type="date"
            on.mount={if @sheet.date is some(date) { element.value = "{date}" }}
            on.input={@sheet.date = typed_date(value)}
            on.keydown={move_on_at_enter(event, box)}
          />
          :season => <NameBox box={box} text={edit @sheet.season} known={books.seasons}/>
          :target => <input
            id={field_id(:top(box))}
            inputmode="numeric"
            enterkeyhint="next"
            value={edit @sheet.target}
            on.change={@sheet = @sheet.with_room()}
            on.keydown={move_on_at_enter(event, box)}
          />
        }
      </label>
    }
  </div>
}

// Enter would send the form, long before the sheet is ready. So would Shift + Enter, which
// `on.keydown.enter` doesn't hear.
fn move_on_at_enter(event: KeyEvent, from: TopBox) {
  if event.key != "Enter" { return }
  event.prevent_default()
  next = field_id(from.next())
  Window.focus(next)

  // As after Tab, what's typed next replaces the season or the target that was filled in.
  if document.get_element_by_id(next)?.as<HTMLInputElement>() is some(box) { box.select() }
}

view NameBox(box: TopBox, edit text: Text, known: [Text]) {
  live matches = known.filter(name => name != @text and text_search.contains(name, @text))

  <Combobox
    id={field_id(:top(box))}
    enterkeyhint="next"
    text={@text}
    options={@matches}
    on.input={@text = value}
    on.pick={@text = value}
    on.keydown={move_on_at_enter(event, box)}
  >
    view row(name) { "{name}" }
  </Combobox>
}
