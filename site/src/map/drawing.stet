// Where things go on a map. No rule depends on any of this.
import ../rules/edges { Edge, Point }
import ../rules/outlines

const snap_feet = 6

// The part of the ground that a map shows, in feet.
pub data Frame { left: Int, top: Int, width: Int, height: Int }

// A frame with `margin` to spare round the points. It's `shape` hundredths as tall as it's wide.
pub fn frame_around(points: [Point], margin: Int, shape: Int) -> Frame {
  if points.is_empty() {
    return Frame { left: 0, top: 0, width: 1000, height: 10 * shape }
  }

  (xs, ys) =
    (points.map(point => Int(point.x)).sorted(), points.map(point => Int(point.y)).sorted())
  (west, east, north, south) = (xs[0], xs[xs.size - 1], ys[0], ys[ys.size - 1])
  width = max(east - west + 2 * margin, ((south - north + 2 * margin) * 100).ceil_div(shape))
  height = width * shape / 100
  Frame { left: (west + east - width) / 2, top: (north + south - height) / 2, width, height }
}

// A round length for the scale bar, at most a fifth of the map's width.
pub fn Frame.scale_feet(self) -> Int {
  [2000, 1000, 500, 200, 100, 50, 20].first_where(feet => feet * 5 <= @width) else 10
}

// A spot inside a parcel for its label. The middle of an L-shaped one may be next door.
pub fn label_spot(corners: [Point]) -> Point {
  middle = average(corners)
  if outlines.encloses(corners, middle) { return middle }
  for index in 2..corners.size {
    spot = average(corners[index - 2..=index])
    if outlines.encloses(corners, spot) { return spot }
  }

  middle
}

pub fn average(points: [Point]) -> Point {
  Point {
    x: points.sum(it => Int(it.x)) / points.size,
    y: points.sum(it => Int(it.y)) / points.size,
  }
}

// The angle in degrees for writing along a line, which is never upside down.
pub fn text_angle(line: Edge) -> F64 {
  if line.from.x == line.to.x { return 90.0 }
  (F64(line.to.y - line.from.y) / F64(line.to.x - line.from.x)).atan().to_degrees()
}

pub fn svg_points(corners: [Point]) -> Text { corners.map(it => "{it.x},{it.y}").join(" ") }

pub data Tape { x1: F64, y1: F64, x2: F64, y2: F64 }

fn Tape.length(self) -> F64 {
  ((@x2 - @x1) * (@x2 - @x1) + (@y2 - @y1) * (@y2 - @y1)).sqrt()
}

// The shortest line from a corner of either outline to an edge of the other.
pub fn shortest_tape(a: [Point], b: [Point]) -> Tape? {
  (tapes(a, b) + tapes(b, a)).min_by(tape => tape.length())
}

fn tapes(corners: [Point], other: [Point]) -> List<Tape> {
  outlines.edges_of(other).flat_map(edge => corners.map(corner => tape_to(edge, corner)))
}

fn tape_to(edge: Edge, point: Point) -> Tape {
  (run, rise) = (F64(edge.to.x - edge.from.x), F64(edge.to.y - edge.from.y))
  along = F64(point.x - edge.from.x) * run + F64(point.y - edge.from.y) * rise
  share = (along / max(run * run + rise * rise, 1.0)).clamp(0.0, 1.0)
  (x2, y2) = (F64(edge.from.x) + share * run, F64(edge.from.y) + share * rise)
  Tape { x1: F64(point.x), y1: F64(point.y), x2, y2 }
}

pub fn Frame.has(self, point: Point) -> Bool {
  @left <= point.x <= @left + @width and @top <= point.y <= @top + @height
}

// The ground at these fractions of the way across and down the frame, or the nearest on the map.
pub fn Frame.point_at(self, across: F64, down: F64) -> Point {
  Point { x: coordinate(@left, @width, across), y: coordinate(@top, @height, down) }
}

fn coordinate(start: Int, length: Int, fraction: F64) -> Int {
  (F64(start) + fraction.clamp(0.0, 1.0) * F64(length)).round().to_int_clamped(0, edges.map_feet)
}

// A corner that's put close to a neighbor's lands on it, so that the two parcels touch.
pub fn snapped(point: Point, targets: [Point]) -> Point {
  nearby = targets.filter(it => max((it.x - point.x).abs(), (it.y - point.y).abs()) <= snap_feet)
  nearby.min_by(it => (it.x - point.x).abs() + (it.y - point.y).abs()) else point
}
