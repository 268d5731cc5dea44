// The two cursors. They keep to the edges of the view until one is moved, and then stay put.
import ./frame { nearest_step }
import ./reading
import ./scale { Scale, margin }
import ./words

pub type Cursor = a | b

var pinned: List<Int>? = none

pub live are_pinned = @pinned is not none
live positions: List<Int> = @pinned else [reading.sight.edges().0, reading.sight.edges().1]
pub live earlier = min(@positions[0], @positions[1])
pub live later = max(@positions[0], @positions[1])

pub fn release() { @pinned = none }

fn place(cursor: Cursor, position: Int) {
  var moved = copy @positions
  moved[Int(cursor)] = position.clamp(0, reading.trace.length())
  @pinned = moved
}

fn press_key(cursor: Cursor, event: KeyEvent) {
  position = @positions[Int(cursor)]
  wanted = match event.key {
    "ArrowLeft" | "ArrowDown" => position - 1
    "ArrowRight" | "ArrowUp" => position + 1
    "PageDown" => reading.trace.spans.last_where(span => span.start < position)?.start else 0
    "PageUp" => reading.trace.spans.first_where(span => span.end() > position)?.end() else position
    "Home" => reading.sight.edges().0
    "End" => reading.sight.edges().1
    else => return
  }

  event.prevent_default()
  place(cursor, wanted)
}

pub view Cursors(scale: Scale) {
  if @are_pinned {
    (left, right) = (scale.x(@earlier), scale.x(@later))
    <div class="shade" style.left="0" style.width="{left.clamp(0.0, scale.pixels)}px"></div>
    <div class="shade" style.right="0" style.left="{right.clamp(0.0, scale.pixels)}px"></div>
  }

  for cursor in Cursor.all { <Handle cursor={cursor} scale={scale}/> }
}

view Handle(cursor: Cursor, scale: Scale) {
  // While it's held, the pointer's place in the window less the cursor's place in the picture.
  var grip: F64? = none

  live position = @positions[Int(cursor)]
  live letter = cursor.name.upper_ascii()

  // A cursor that's out of view is parked at the edge, from where it can be dragged back in.
  live x = scale.x(@position).clamp(margin, scale.pixels - margin)
  live is_parked = (@x - scale.x(@position)).abs() > scale.step() / 2.0 + 1.0

  fn drag(event: PointerEvent) {
    offset = @grip else return
    wanted = (event.client_x - offset).clamp(margin, scale.pixels - margin)
    place(cursor, nearest_step(scale.position_at(wanted)))
  }

  <div
    class="cursor cursor-{cursor.name}"
    class.pinned={@are_pinned}
    class.parked={@are_pinned and @is_parked}
    style.left="{@x}px"
  >
    <div
      class="handle"
      role="slider"
      tabindex="0"
      aria-label="Cursor {@letter}"
      aria-valuemin="0"
      aria-valuemax={reading.trace.length()}
      aria-valuenow={@position}
      aria-valuetext={words.moment(reading.trace, @position)}
      on.pointerdown={if event.button == 0 { @grip = event.client_x - @x }}
      on.pointermove={drag(event)}
      on.pointerup={@grip = none}
      on.pointercancel={@grip = none}
      on.keydown={press_key(cursor, event)}
    >
      {@letter}
    </div>
  </div>
}
