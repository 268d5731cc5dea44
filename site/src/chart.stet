// The picture of the trace, and the gestures that move it.
import page
import extra/gestures { Motion }
import extra/zoomable/buttons
import ./calendar { night_dated_at }
import ./cursors { Cursors }
import ./chart_key { Key }
import ./labels { Labels }
import ./layers { Axis, Shapes }
import ./nights { night_at }
import ./overview { Overview }
import ./reading
import ./readout { Highlight, Readout }
import ./scale { Scale, picture_height, step_across, swings_middle, swings_reach }
import ./sight { Sight }
import ./tiles { Tiles }
import ./toolbar

const narrowest = 200.0

var pixels = 1000.0
var pointer: (F64, F64)? = none
var pointers = gestures.Pointers.new()

live scale = Scale(reading.trace, reading.sight.level, reading.drawn_frame, @pixels)

// The position that a mouse is resting on.
pub live pointed = @pointer.map(((x, y)) => position_under(x, y))

fn is_among_dates(y: F64) -> Bool {
  y > swings_middle + swings_reach and not @scale.drawing.has_names
}

// A date can be several nights wide, and all of it stands for its own night.
fn position_under(x: F64, y: F64) -> F64 {
  position = @scale.position_at(x)
  if not is_among_dates(y) { return position }
  night = night_dated_at(@scale, x) else return position
  position.clamp(F64(night.start), F64(night.end))
}

fn follow_pointer(event: PointerEvent) {
  @pointer = if event.touch or @pointers.count() > 0 { none } else { (event.x, event.y) }
  if @pointers.move(event) is some(motion) { move(motion) }
}

fn move(motion: Motion) {
  if motion.scale <= 0.0 { return toolbar.show_level(:league) }

  // A gesture that interrupts a glide takes over from what's drawn.
  start = reading.sight.reframed(reading.trace, reading.drawn_frame)
  zoomed = start.zoomed(reading.trace, motion.scale, @scale.position_at(motion.x - motion.dx))
  step = step_across(zoomed.frame, @pixels)
  reading.jump_to(zoomed.panned(reading.trace, -motion.dx / step))
}

// Returns none for a plain turn of the wheel, which is left to scroll the page.
fn wheel_motion(event: PointerEvent) -> Motion? {
  motion = gestures.wheel(event)
  if motion.scale == 1.0 and motion.dx.abs() <= motion.dy.abs() { none } else { motion }
}

fn turn_wheel(event: PointerEvent) {
  motion = wheel_motion(event) else return
  event.prevent_default()
  move(motion)
}

fn press_key(event: KeyEvent) {
  motion = gestures.key(event, @pixels, picture_height) else return
  if motion.dy != 0.0 { return }
  event.prevent_default()
  move(motion)
}

fn tap(x: F64, y: F64) {
  position = position_under(x, y)
  night = Sight.of_night(night_at(reading.nights, position))
  if is_among_dates(y) or (@scale.drawing == :piles and night != reading.sight) {
    return reading.go_to(night)
  }

  reading.go_to(reading.sight.tapped(reading.trace, position))
}

fn zoom_by(factor: F64) {
  if factor <= 0.0 { return toolbar.show_level(:league) }
  reading.go_to(reading.sight.zoomed(reading.trace, factor, reading.sight.frame.middle()))
}

pub view Chart() {
  task measure {
    await page.watch_rect("#chart", box => @pixels = max(box?.width else 0.0, narrowest))
  }

  <div id="chart" class="chart">
    <svg
      viewBox="0 0 {@pixels} {picture_height}"
      role="img"
      aria-label="Winning chances. The arrow keys move along them, and plus and minus zoom."
      tabindex="0"
      class.held={@pointers.count() > 0}
      on.pointerdown={@pointers.press(event)}
      on.pointermove={follow_pointer(event)}
      on.pointerleave={@pointer = none}
      on.pointerup={if @pointers.lift(event) { tap(event.x, event.y) }}
      on.pointercancel={@pointers.cancel(event)}
      on.wheel={turn_wheel(event)}
      on.keydown={press_key(event)}
    >
      <Shapes scale={@scale}/>
      if @pointed is some(position) { <Highlight position={position} scale={@scale}/> }
      <Labels scale={@scale}/>
      if @scale.drawing == :piles { <Tiles scale={@scale}/> } else { <Axis/> }
    </svg>
    <Cursors scale={@scale}/>
    if @pointed is some(position) { <Readout position={position} scale={@scale}/> }
  </div>
  <Overview/>
  <div class="zoom">
    <Key drawing={@scale.drawing}/>
    <buttons.Buttons
      can_zoom_in={reading.sight.can_zoom_in()}
      can_zoom_out={reading.sight.frame.width() < F64(reading.trace.length())}
      on.zoom={zoom_by(value)}
    />
  </div>
}
