// A parcel's outline, and the distance between two of them.
import ./edges { Coordinate, Edge, Feet, Point }

part proofs/outlines

// The corners, in order round the parcel.
pub type Outline = List<Point> where it.size >= 3

pub fn rectangle(
  left: Coordinate,
  top: Coordinate,
  right: Coordinate,
  bottom: Coordinate,
) -> Outline {
  [
    Point { x: left, y: top },
    Point { x: right, y: top },
    Point { x: right, y: bottom },
    Point { x: left, y: bottom },
  ]
}

// The edge that starts at a corner. The last one closes the outline.
pub fn edge_at(corners: [Point], index: Int) -> Edge {
  require 0 <= index < corners.size
  claim result.from == corners[index] and result.to == corners[(index + 1) % corners.size]

  Edge { from: corners[index], to: corners[if index + 1 < corners.size { index + 1 } else { 0 }] }
}

pub fn edges_of(corners: [Point]) -> List<Edge> {
  List.filled_by(corners.size, index => edge_at(corners, index))
}

// Where an edge is level with a point: above 0 if that's east of it, and below 0 if it's west. An
// edge has its north end and not its south one, so a line through a corner meets the outline once.
spec fn east_of(point: Point, edge: Edge) -> Int? {
  (north, south) = if edge.from.y < edge.to.y { (edge.from, edge.to) } else { (edge.to, edge.from) }
  (share, whole) = (point.y - north.y, south.y - north.y)
  if not 0 <= share < whole { return none }
  (whole - share) * north.x + share * south.x - whole * point.x
}

// How many of an outline's first edges are met by a line that runs east from the point.
spec fn crossings(corners: [Point], point: Point, edge_count: Int) -> Int {
  range_list(0, edge_count).count(
    at => 0 <= at < corners.size and east_of(point, edge_at(corners, at)) is some(gap) and gap > 0
  )
}

// A line that runs east from a point inside an outline crosses it an odd number of times.
spec fn surrounds(corners: [Point], point: Point) -> Bool {
  crossings(corners, point, corners.size) % 2 == 1
}

pub fn encloses(corners: [Point], point: Point) -> Bool {
  spec is_on_an_edge = any at in 0..corners.size { east_of(point, edge_at(corners, at)) == some(0) }
  claim is_on_an_edge or result == surrounds(corners, point)

  // Land that's off to one side of a whole parcel is never taken to be inside it.
  claim if result {
    (any corner in corners { corner.x <= point.x })
      and (any corner in corners { corner.x >= point.x })
      and (any corner in corners { corner.y <= point.y })
      and (any corner in corners { corner.y >= point.y })
  }

  var is_inside = false
  for index in 0..corners.size {
    invariant is_on_an_edge or is_inside == (crossings(corners, point, index) % 2 == 1)
    invariant if is_inside {
      any corner in corners { corner.x >= point.x }
    }

    // From west of every corner, each crossing is undone by the time that the outline closes.
    invariant if corners.size > 0 and (every corner in corners { corner.x > point.x }) {
      reached = corners[if index < corners.size { index } else { 0 }]
      is_inside == ((corners[0].y > point.y) != (reached.y > point.y))
    }

    edge = edge_at(corners, index)
    if (edge.from.y > point.y) == (edge.to.y > point.y) { continue }
    side = edges.turn(edge, Edge { from: edge.from, to: point })
    if (side > 0) == (edge.to.y > edge.from.y) { is_inside = not is_inside }
  }

  is_inside
}

// Whether two parcels are at most `feet` apart, edge to edge. One inside the other always is.
pub fn are_within(a: Outline, b: Outline, feet: Feet) -> Bool {
  spec have_close_edges = any i in 0..a.size {
    any j in 0..b.size { edges.are_within(edge_at(a, i), edge_at(b, j), feet) }
  }

  claim result == (have_close_edges or surrounds(a, b[0]) or surrounds(b, a[0]))
  claim if a == b { result }

  for i in 0..a.size {
    invariant every tried in 0..i {
      every j in 0..b.size { not edges.are_within(edge_at(a, tried), edge_at(b, j), feet) }
    }

    for j in 0..b.size {
      if edges.are_within(edge_at(a, i), edge_at(b, j), feet) { return true }
    }
  }

  proof an_edge_under_a_corner_is_near(a, b, feet)
  proof an_edge_under_a_corner_is_near(b, a, feet)
  encloses(a, b[0]) or encloses(b, a[0])
}

// The distance between two parcels, rounded up to a whole foot. It's found by asking `are_within`,
// so that the figure beside an owner's name can't disagree with whether they get a letter.
pub fn distance(a: Outline, b: Outline) -> Feet {
  claim every feet: Feet { are_within(a, b, feet) == (result <= feet) }

  proof all_of_the_map_is_near(a, b)
  var low: Feet = 0, high: Feet = 15_000
  while low < high {
    invariant low <= high and are_within(a, b, high) and (low == 0 or not are_within(a, b, low - 1))

    middle = (low + high) / 2
    if are_within(a, b, middle) { high = middle } else { low = middle + 1 }
  }

  prove every feet: Feet { are_within(a, b, feet) == (low <= feet) } by {
    if low <= feet { reaching_farther_loses_nobody(a, b, low, feet) }
  }

  low
}

// The area in square feet, rounded down.
pub fn area(corners: [Point]) -> Int {
  edges_of(corners).sum(edge => edge.from.x * edge.to.y - edge.to.x * edge.from.y).abs() / 2
}

// Whether the corners go once round some land, with no edge touching any but its two neighbors.
pub fn is_simple(corners: [Point]) -> Bool {
  sides = edges_of(corners)
  for later in 2..sides.size {
    first_apart = if later == sides.size - 1 { 1 } else { 0 }
    for earlier in first_apart..later - 1 {
      if edges.are_within(sides[earlier], sides[later], 0) { return false }
    }
  }

  area(corners) > 0
}
