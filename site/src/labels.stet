// The words and marks on the trace. Each appears once there's room for it.
import ./calendar { Calendar }
import ./game { Side, counts_in_a_deal }
import ./match_story { Spot }
import ./plot { in_picture, matches_in_picture }
import ./reading
import ./room { Room, text_pixels }
import ./scale { Scale, margin, picture_height, trace_bottom, trace_top, y_of }
import ./sight { season_bounds }
import ./story { certain }
import ./trace { Measure, Span }
import ./words

// The room that's kept for the words at each end of the axis.
const end_label_pixels = 200.0

// With this many pixels for a count, there's room for its points.
const step_for_points = 16.0

// With more lines than this in the picture, none has a dot where it turned.
const most_dots = 400

fn has_room_for_points(scale: Scale) -> Bool { scale.step() >= step_for_points }

fn has_room_for_dots(scale: Scale, games_shown: Size) -> Bool {
  match scale.drawing {
    :piles => false
    :matches | :named_match => matches_in_picture(reading.trace, scale).size <= most_dots
    :games | :named_games => games_shown <= most_dots
  }
}

fn begins_season(index: Size) -> Bool {
  spans = reading.trace.spans
  spans[index - 1].story.game.season != spans[index].story.game.season
}

pub view Labels(scale: Scale) {
  live shown = in_picture(reading.trace, scale)
  live has_dots = has_room_for_dots(scale, @shown.size)

  if not scale.drawing.has_names { <Calendar scale={scale}/> }
  for index in @shown {
    span = reading.trace.spans[index]
    match scale.drawing {
      :piles | :matches | :games => {
        if index == @shown[0] or begins_season(index) { <Season index={index} scale={scale}/> }
      }
      :named_match => {
        <Names span={span} scale={scale} by_player={true}/>
        <Number span={span} scale={scale}/>
      }
      :named_games => {
        <Names span={span} scale={scale} by_player={false}/>
        <Deals span={span} scale={scale}/>
      }
    }

    if has_room_for_points(scale) { <Counts span={span} scale={scale}/> }
    if @has_dots { <TurningPoint span={span} scale={scale}/> }
  }

  if has_room_for_points(scale) {
    <text class="end" x="6" y={trace_top - 12.0}>"pts"</text>
    <text class="end" x="6" y={trace_bottom + 20.0}>"pts"</text>
  } else {
    match scale.drawing {
      :piles => <Ends/>
      :matches | :games => {
        <Ends/>
        <Flag scale={scale}/>
      }
      :named_match => <MatchEnds/>
      :named_games => {}
    }
  }
}

// What the top and the bottom of the axis stand for.
view Ends() {
  (top, bottom) = words.ends(reading.viewpoint)

  <text class="end" x={margin + 8.0} y={trace_top - 10.0}>"▲ {top}"</text>
  <text class="end" x={margin + 8.0} y={trace_bottom + 20.0}>"▼ {bottom}"</text>
}

// These go beyond the players' names.
view MatchEnds() {
  span = reading.sight.middle_game(reading.trace)
  (top, bottom) = (span.story.game.name(span.top), span.story.game.name(span.top.other()))

  <text class="end" x={margin + 8.0} y={trace_top - 32.0}>"▲ {top} win the match"</text>
  <text class="end" x={margin + 8.0} y={trace_bottom + 38.0}>"▼ {bottom} win the match"</text>
}

// The lowest ebb of a game's or a match's winner.
data Ebb { position: Int, chance: Int, is_top_winner: Bool, label: Text }

fn greatest_comeback(measure: Measure) -> Ebb? {
  (from, to) = reading.sight.edges()
  if measure == :of_match { return greatest_match_comeback(from, to) }
  best = try reading.trace.comebacks(reading.trace.indexes_between(from, to)).first()
  span = reading.trace.spans[best.index]
  verdict = span.story.verdict() else panic("a comeback is a finished game")
  Ebb {
    position: span.start + verdict.low_point,
    chance: span.story.chance(span.top, verdict.low_point),
    is_top_winner: verdict.winner == span.top,
    label: words.outcome(span.story),
  }
}

fn greatest_match_comeback(from: Int, to: Int) -> Ebb? {
  best = try reading.trace.matches.min_by(it => {
    if it.start < to and from < it.end and it.verdict is some(won) { won.lowest } else { certain }
  })

  verdict = try best.verdict
  Spot { game, place } = verdict.low_point
  Ebb {
    position: reading.trace.spans[best.first + game].start + place,
    chance: best.story.chance(best.top, game, place),
    is_top_winner: verdict.winner == best.top,
    label: words.match_outcome(best.story),
  }
}

// From afar, the greatest comeback in view is flagged at its lowest ebb.
view Flag(scale: Scale) {
  ebb = greatest_comeback(scale.measure()) else return
  x = scale.x(ebb.position)

  if x < margin or x > scale.pixels - margin { return }

  row = if ebb.is_top_winner { trace_bottom + 20.0 } else { trace_top - 12.0 }
  half = text_pixels(ebb.label) / 2.0
  (leftmost, rightmost) = (end_label_pixels + half, scale.pixels - margin - half)

  <g class="flag">
    <circle cx={x} cy={y_of(ebb.chance)} r="7"/>
    if leftmost <= rightmost {
      <text x={x.clamp(leftmost, rightmost)} y={row}>{ebb.label}</text>
    }
  </g>
}

view Season(index: Size, scale: Scale) {
  (from, to) = season_bounds(reading.trace, index)
  room = Room(scale, from, to)
  name = reading.trace.spans[index].story.game.season

  <path
    class="season-rule"
    d="M{max(scale.x(from), -9.0)} 52v-6H{min(scale.x(to), scale.pixels + 9.0)}v6"
  />
  if room.fits(name) {
    <text class="season" x={room.middle()} y="39">{name}</text>
  }
}

// Each side's words go at the end of the axis where it wins.
fn row_of(side: Side, span: Span, beyond: F64 = 0.0) -> F64 {
  if side == span.top { trace_top - 12.0 - beyond } else { trace_bottom + 20.0 + beyond }
}

view Names(span: Span, scale: Scale, by_player: Bool) {
  game = span.story.game
  room = Room(scale, span.start, span.end())

  for side in Side.all {
    y = row_of(side, span, beyond: if has_room_for_points(scale) { 18.0 } else { 0.0 })
    name = if by_player and game.player(side) is some(player) { player } else { game.name(side) }
    if room.fits(name) {
      <text class="name" class.winner={span.story.race.winner() == side} x={room.middle()} y={y}>
        {name}
      </text>
    }
  }
}

view Number(span: Span, scale: Scale) {
  room = Room(scale, span.start, span.end())
  label = if room.fits("Game {span.number + 1}") {
    "Game {span.number + 1}"
  } else {
    "{span.number + 1}"
  }

  for end, x in [scale.x(span.start), scale.x(span.end())] key end {
    <line class="deal-rule" x1={x} x2={x} y1={trace_top} y2={picture_height - 8.0}/>
  }
  if room.fits(label) {
    <text class="game" x={room.middle()} y={picture_height - 8.0}>{label}</text>
  }
}

view Deals(span: Span, scale: Scale) {
  for deal in 0..span.story.size().ceil_div(counts_in_a_deal) {
    start = span.start + deal * counts_in_a_deal
    room = Room(scale, start, min(start + counts_in_a_deal, span.end()))
    x = scale.x(start)
    <line class="deal-rule" x1={x} x2={x} y1={trace_top} y2={picture_height - 8.0}/>
    label = if room.fits("Deal {deal + 1}") { "Deal {deal + 1}" } else { "{deal + 1}" }
    if room.fits(label) {
      <text class="deal" x={room.middle()} y={picture_height - 8.0}>{label}</text>
    }
  }
}

// Each count shows the points that it pegged, and close up it's described beside the line.
view Counts(span: Span, scale: Scale) {
  for place, count in span.story.race.counts key place {
    x = scale.x(span.start + place) + scale.step() / 2.0
    if x < margin or x > scale.pixels - margin { continue }
    <g class="count kind-{count.part.kind.name}">
      <text class="pegged" x={x} y={row_of(count.side, span)}>
        "{span.story.race.pegged(place)}"
      </text>
      if scale.step() >= 46.0 {
        <Description span={span} place={place} x={x} scale={scale}/>
      }
    </g>
  }
}

fn chances_around(span: Span, place: Size, scale: Scale) -> (Int, Int) {
  before = reading.trace.chance(scale.measure(), span, place)
  (before, reading.trace.chance(scale.measure(), span, place + 1))
}

view Description(span: Span, place: Size, x: F64, scale: Scale) {
  (before, after) = chances_around(span, place, scale)
  middle = y_of((before + after) / 2)
  y = if before + after > 1100 { middle + 34.0 } else { middle - 38.0 }
  whose = words.count_name(span.story, place)
  fits = Room { left: 0.0, right: scale.step() }.fits(whose)

  <text class="swing" x={x} y={y}>{words.signed(after - before)}</text>
  <text class="whose" x={x} y={y + 16.0}>
    if fits { {whose} } else { {span.story.race.counts[place].part.kind.name} }
  </text>
}

view TurningPoint(span: Span, scale: Scale) {
  place = reading.trace.turning_point(scale.measure(), span) else return
  kind = span.story.race.counts[place].part.kind
  x = scale.x(span.start + place) + scale.step() / 2.0

  if x < margin { return }

  (before, after) = chances_around(span, place, scale)
  y = y_of((before + after) / 2)

  <circle
    class="turn kind-{kind.name}"
    cx={x}
    cy={y}
    r={(2.0 + 3.0 * scale.step().sqrt()).clamp(2.0, 8.0)}
  />
}
