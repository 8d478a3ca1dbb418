import random

type Small = Int where 0 <= it <= 60

fn shape(corners: [(Int, Int)]) -> List<Point> { corners.map(((x, y)) => Point { x, y }) }

test "a parcel exactly at the distance is within it" {
  (lot, diagonal) = (rectangle(0, 0, 50, 100), rectangle(110, 180, 200, 300))
  expect are_within(lot, diagonal, 100) and not are_within(lot, diagonal, 99)
}

test "distance is between edges, and not between centers or corners" {
  park = rectangle(0, 0, 2000, 1000)
  expect distance(park, rectangle(980, 1040, 1020, 1100)) == 40
  expect distance(park, shape([(1000, 1025), (1100, 1500), (900, 1500)])) == 25
}

test "the edge that closes an outline counts, and a part of a foot rounds up" {
  // The nearest edge is the line x + y = 200, which is 70.7 feet from the corner at 150, 150.
  expect distance(shape([(200, 0), (0, 0), (0, 200)]), rectangle(150, 150, 300, 300)) == 71
}

test "parcels that touch, cross or hold one another are no distance apart" {
  lot = rectangle(100, 100, 200, 200)
  expect distance(lot, rectangle(200, 100, 300, 200)) == 0
  expect distance(lot, rectangle(0, 140, 300, 160)) == 0
  expect distance(lot, rectangle(140, 140, 160, 160)) == 0
  expect distance(rectangle(140, 140, 160, 160), lot) == 0
}

test "a parcel in the notch of another isn't inside it" {
  bracket =
    shape([(0, 0), (300, 0), (300, 300), (200, 300), (200, 100), (100, 100), (100, 300), (0, 300)])
  expect distance(bracket, rectangle(130, 200, 160, 250)) == 30
}

test "opposite corners of the map can be measured" {
  expect distance(rectangle(0, 0, 1, 1), rectangle(9999, 9999, 10_000, 10_000)) == 14_140
  expect distance(shape([(0, 0), (10_000, 0), (0, 10_000)]), rectangle(9999, 9999, 10_000, 10_000))
    == 7070
}

test "rectangles are as far apart as Pythagoras says" (a: [Small; 4], b: [Small; 4]) {
  east = max(0, max(a[0] - (b[0] + b[2] + 1), b[0] - (a[0] + a[2] + 1)))
  south = max(0, max(a[1] - (b[1] + b[3] + 1), b[1] - (a[1] + a[3] + 1)))
  found = distance(
    rectangle(a[0], a[1], a[0] + a[2] + 1, a[1] + a[3] + 1),
    rectangle(b[0], b[1], b[0] + b[2] + 1, b[1] + b[3] + 1),
  )
  expect F64(found) == F64(east * east + south * south).sqrt().ceil()
}

test "an outline can't cross itself, repeat a corner or be flat" {
  expect is_simple(rectangle(0, 0, 50, 100)) and is_simple(shape([(0, 0), (9, 0), (0, 9)]))
  expect not is_simple(shape([(0, 0), (80, 50), (80, 0), (0, 20)]))
  expect not is_simple(shape([(0, 0), (50, 0), (50, 0), (0, 50)]))
  expect not is_simple(shape([(0, 0), (50, 0), (20, 0), (0, 50)]))
  expect not is_simple(shape([(0, 0), (10, 10), (20, 20)]))
  expect not is_simple(shape([(0, 0), (10, 10)])) and not is_simple([])
}

expect area(shape([(10, 10), (10, 50), (40, 10)])) == 600

// The model below works with angles and floats, and shares no code with the rules.
fn sides_of(corners: [Point]) -> List<(Point, Point)> {
  List.filled_by(corners.size, at => (corners[at], corners[(at + 1) % corners.size]))
}

// How far someone who stands at `eye` turns to look from one end of a side to the other.
fn sweep(eye: Point, side: (Point, Point)) -> F64 {
  (ax, ay, bx, by) = (side.0.x - eye.x, side.0.y - eye.y, side.1.x - eye.x, side.1.y - eye.y)
  F64(ax * by - ay * bx).atan2(F64(ax * bx + ay * by))
}

// Following the outline by eye takes a whole turn from inside it, and none from outside.
fn winds_round(corners: [Point], eye: Point) -> Bool {
  var turned = 0.0
  for side in sides_of(corners) { turned += sweep(eye, side) }

  turned.abs() > 3.0
}

fn feet_to_outline(point: Point, corners: [Point]) -> F64 {
  var least = 20_000.0
  for (from, to) in sides_of(corners) {
    (run, rise) = (F64(to.x - from.x), F64(to.y - from.y))
    (east, south) = (F64(point.x - from.x), F64(point.y - from.y))
    share = ((east * run + south * rise) / (run * run + rise * rise)).clamp(0.0, 1.0)
    least = min(least, (east - share * run).hypot(south - share * rise))
  }

  least
}

fn straddles(side: (Point, Point), other: (Point, Point)) -> Bool {
  sweep(side.0, other) * sweep(side.1, other) < 0.0
}

fn surveyed_distance(a: [Point], b: [Point]) -> F64 {
  if a.any(corner => winds_round(b, corner)) or b.any(corner => winds_round(a, corner)) {
    return 0.0
  }

  for side in sides_of(a) {
    if sides_of(b).any(other => straddles(side, other) and straddles(other, side)) { return 0.0 }
  }

  var least = 20_000.0
  for corner in a { least = min(least, feet_to_outline(corner, b)) }
  for corner in b { least = min(least, feet_to_outline(corner, a)) }

  least
}

// Up to nine corners on a coarse grid, so that many shapes have notches, and corners that line up.
fn any_outline(edit rng: random.Rng, left: Int, top: Int, spacing: Int) -> Outline {
  size = 3 + rng.below(7)
  loop {
    var corners = List<Point>()
    for _ in 0..size {
      corners.push(Point { x: left + rng.below(6) * spacing, y: top + rng.below(6) * spacing })
    }

    if is_simple(corners) and Outline.of(corners) is some(outline) { return outline }
  }
}

test "a point is inside an outline just when the outline winds round it" (seed: Int) {
  var rng = random.new(seed)
  outline = any_outline(edit rng, 1, 1, 2)
  for x in 0..=12 {
    for y in 0..=12 {
      point = Point { x, y }
      if feet_to_outline(point, outline) < 0.001 { continue }
      expect encloses(outline, point) == winds_round(outline, point)
    }
  }
}

test "any two shapes are as far apart as a survey finds, from either one" (seed: Int) {
  var rng = random.new(seed)
  estate = any_outline(edit rng, 0, 0, 40)
  for spacing in [1, 1, 2, 5, 40] {
    (left, top) = (rng.below(12) * 20, rng.below(12) * 20)
    lot = any_outline(edit rng, left, top, spacing)

    // A float can come out a hair over a whole number of feet.
    surveyed = (surveyed_distance(estate, lot) - 1e-10).ceil()
    expect F64(distance(estate, lot)) == surveyed and F64(distance(lot, estate)) == surveyed
  }
}
