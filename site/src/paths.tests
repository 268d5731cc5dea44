// Reading an SVG path back.

// How many separate shapes a path draws.
pub fn shapes_in(path: Str) -> Int { path.bytes.count(c => c == 'M') }

// Each line of a path, as the x and y of its corners.
pub fn lines_in(path: Str) -> List<List<(F64, F64)>> {
  path.split('M').list()[1..].map(line => line.split('L').list().map(corner => {
    [x, y] = corner.words().list().filter_map(it => it.to_float()) else panic("that isn't a corner")
    (x, y)
  }))
}

// The chance that's drawn at a height. The trace's 210 pixels end 288 down the picture.
pub fn chance_at(y: F64) -> Int {
  ((288.0 - y) / 0.21).round().to_int() else panic("that isn't a height")
}
