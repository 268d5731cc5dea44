// A cribbage board. The holes behind each peg are painted by the kind of points that passed them.
import ./game { Kind, Side, Target }
import ./plot { point }
import ./race { Race }

const street = 60
const hole_pitch = 8.0
const street_pitch = 40.0

// The last hole stands by itself at the end of the last street.
fn streets(target: Target) -> Int { max((target - 1).ceil_div(street), 1) }

// Hole 0 is where the pegs start. The holes are in fives, with a space after each five.
fn hole_at(hole: Int, side: Side, target: Target) -> (F64, F64) {
  row = min(max(hole - 1, 0) / street, streets(target) - 1)
  column = hole - 1 - row * street
  x = 30.0 + hole_pitch * F64(column) + 5.0 * F64(column.floor_div(5))
  (x, 18.0 + street_pitch * F64(row) + (if side == :home { 0.0 } else { 14.0 }))
}

fn dots(holes: [Int], side: Side, target: Target) -> Text {
  holes.map(hole => hole_at(hole, side, target)).map(((x, y)) => "M{point(x, y)}h0").join("")
}

// The holes that a side passed with one kind of points, in the first `counted` counts.
fn holes_passed(race: Race, counted: Size, side: Side, kind: Kind) -> List<Int> {
  var holes = List<Int>()
  for place, count in race.counts[..counted] {
    if count.part.kind != kind { continue }
    for hole in race.scores[place].of(side)..race.scores[place + 1].of(side) {
      holes.push(hole + 1)
    }
  }

  holes
}

pub view Board(race: Race, counted: Size) {
  live every_hole = List.filled_by(race.target + 1, hole => Int(hole))

  <svg
    class="board"
    viewBox="0 0 590 {10.0 + street_pitch * F64(streets(race.target))}"
    role="img"
    aria-label="The board at {race.scores[counted].home}–{race.scores[counted].away}"
  >
    for side in Side.all {
      <path class="holes" d={dots(@every_hole, side, race.target)}/>
      for kind in Kind.all {
        <path
          class="passed kind-{kind.name} {side.name}"
          d={dots(holes_passed(race, counted, side, kind), side, race.target)}
        />
      }
    }

    for side in Side.all {
      (x, y) = hole_at(race.scores[counted].of(side), side, race.target)
      <circle class="peg {side.name}" cx={x} cy={y} r="6.5"/>
    }
  </svg>
}
