// The picture of the trace.
import page
import ./frame { Scale, picture_height }
import ./layers { Axis, Shapes }
import ./reading

const narrowest = 200.0

var pixels = 1000.0

live scale = Scale { frame: reading.frame, pixels: @pixels }

pub view Chart() {
  task measure {
    await page.watch_rect("#chart", box => @pixels = max(box?.width else 0.0, narrowest))
  }

  <div id="chart" class="chart">
    <svg viewBox="0 0 {@pixels} {picture_height}" role="img" aria-label="Winning chances">
      <Shapes scale={@scale}/>
      <Axis/>
    </svg>
  </div>
}
