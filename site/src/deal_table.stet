// A game's deals in a table. Points that came after the finish are struck out.
import fields
import extra/data_table
import ./account { account_of }
import ./game { Side, counts_in_a_deal }
import ./reading
import ./story { Story }
import ./trace { Span }
import ./words

data DealRow is fields.Fields { number: Int, score: Text, swing: Int }

fn rows_of(span: Span) -> List<DealRow> {
  story = span.story
  List.filled_by(story.size().ceil_div(counts_in_a_deal), deal => {
    from = deal * counts_in_a_deal
    to = min(from + counts_in_a_deal, story.size())
    score = story.race.scores[to]
    swing = account_of(story, span.top, from, to).net()
    DealRow { number: deal + 1, score: "{score.home}–{score.away}", swing }
  })
}

fn open_deal(span: Span, number: Int) {
  reading.open(:deal, span.start + (number - 1) * counts_in_a_deal)
}

pub view DealTable(span: Span) {
  live columns = [
    data_table.column("number", "Deal", sortable: false),
    data_table.column("home", words.player(span.story.game, :home), has_data: false),
    data_table.column("away", words.player(span.story.game, :away), has_data: false),
    data_table.column("score", "Score", sortable: false, numeric: true),
    data_table.column("swing", "Swing", sortable: false),
  ]
  live table = data_table.table(rows_of(span), row => "{row.number}", @columns)

  <data_table.Table table={@table} label="Deal by deal" cards={false} class="deals">
    view cell(row, field) {
      match field {
        "number" => <button
          class="link"
          aria-label="Zoom to deal {row.number}"
          on.click={open_deal(span, row.number)}
        >
          "{row.number}"
        </button>
        "home" => <Points story={span.story} deal={row.number - 1} side={:home}/>
        "away" => <Points story={span.story} deal={row.number - 1} side={:away}/>
        "score" => "{row.score}"
        else => <b>{words.signed(row.swing)}</b>
      }
    }
  </data_table.Table>
  if @table.page_count > 1 { <data_table.Footer table={@table}/> }
}

view Points(story: Story, deal: Int, side: Side) {
  <span class="points">
    for place in deal * counts_in_a_deal..(deal + 1) * counts_in_a_deal {
      count = story.game.count_at(place) else continue
      if count.side != side { continue }
      <span class="kind-{count.part.kind.name}">
        if place < story.size() {
          pegged = story.race.pegged(place)
          "{pegged}"
          if pegged < count.points { <small>" of {count.points}"</small> }
        } else {
          <del title="The game was over">"{count.points}"</del>
        }
      </span>
    }
  </span>
}
