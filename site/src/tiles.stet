// From so far off that lines would be a barcode, each night is a pile of tiles, one for each match.
// The top side's wins stand above the middle, its losses below, and the rest across it.
import ./game { Kind }
import ./nights { Night }
import ./plot { point }
import ./reading
import ./scale { Scale, trace_bottom, trace_top }
import ./trace { MatchSpan, Trace }
import ./words

const tallest = 34.0

type Place = won | undecided | lost

fn place_of(shown: MatchSpan) -> Place {
  winner = shown.verdict?.winner else return :undecided
  if winner == shown.top { :won } else { :lost }
}

// A won match is in the colour of the count that turned it.
type Look = turned_by(Kind) | drawn | open

fn look_of(shown: MatchSpan) -> Look {
  if shown.verdict?.turning_point is some(spot) {
    return :turned_by(shown.story.games[spot.game].race.counts[spot.place].part.kind)
  }

  if shown.story.outcome() == :drawn { :drawn } else { :open }
}

// `rise` is how far the tile's top is above the middle, in tiles.
data Tile { start: Int, end: Int, rise: F64, look: Look, score: Text }

fn tiles_of(trace: Trace, nights: [Night]) -> List<Tile> {
  var tiles = List<Tile>()
  for night in nights {
    matches = trace.matches[night.first..night.first + night.size]
    var rise = F64(matches.count(it => place_of(it) == :won))
      + F64(matches.count(it => place_of(it) == :undecided)) / 2.0
    for place in Place.all {
      for it in matches {
        if place_of(it) != place { continue }
        score = words.games_won(it.story, it.top)
        tiles.push(Tile { start: night.start, end: night.end, rise, look: look_of(it), score })
        rise -= 1.0
      }
    }
  }

  tiles
}

// All tiles are as tall as they can be, with every pile in the picture.
fn height_of(tiles: [Tile]) -> F64 {
  var reach = 1.0
  for tile in tiles { reach = max(reach, max(tile.rise, 1.0 - tile.rise)) }
  min((trace_bottom - trace_top) / 2.0 / reach, tallest)
}

data Outline { x: F64, y: F64, width: F64, height: F64 }

// Returns none for a tile that's out of the picture.
fn Tile.outline(self, height: F64, scale: Scale) -> Outline? {
  (left, right) = (scale.x(@start), scale.x(@end))
  if right < 0.0 or left > scale.pixels { return none }
  Outline {
    x: left + 0.15 * (right - left),
    y: (trace_top + trace_bottom) / 2.0 - (@rise - 0.06) * height,
    width: 0.7 * (right - left),
    height: 0.88 * height,
  }
}

pub view Tiles(scale: Scale) {
  live tiles = tiles_of(reading.trace, reading.nights)
  live height = height_of(@tiles)

  fn path_of(look: Look) -> Text {
    var path = ""
    for tile in @tiles {
      if tile.look != look { continue }
      box = tile.outline(@height, scale) else continue
      across = box.width.to_fixed(1)
      path.add("M{point(box.x, box.y)}h{across}v{box.height.to_fixed(1)}h-{across}Z")
    }

    path
  }

  <g class="tiles">
    for kind in Kind.all {
      <path class="won kind-{kind.name}" d={path_of(:turned_by(kind))}/>
    }
    <path class="drawn" d={path_of(:drawn)}/>
    <path class="open" d={path_of(:open)}/>
    for index, tile in @tiles key index {
      box = tile.outline(@height, scale) else continue
      if box.height < 13.0 or box.width < 6.0 * F64(tile.score.char_count()) { continue }
      (x, y) = (box.x + box.width / 2.0, box.y + box.height / 2.0 + 4.0)
      <text class.open={tile.look == :open} x={x} y={y}>{tile.score}</text>
    }
  </g>
}
