// The distance between two straight edges. It's all in whole numbers, so a neighbor who is exactly
// at the notice distance is never lost to rounding.
part proofs/edges

pub const map_feet = 10_000

pub type Coordinate = Int where 0 <= it <= map_feet, "Enter whole feet, from 0 to 10,000."

// This is long enough for the map's diagonal.
pub type Feet = Int where 0 <= it <= 15_000

// Feet east and south of the map's top left corner.
pub data Point { x: Coordinate, y: Coordinate }
pub data Edge { from: Point, to: Point }

// Whether some point of the edge is at most `feet` from `point`.
fn Edge.passes_within(self, feet: Feet, point: Point) -> Bool {
  (run, rise) = (@to.x - @from.x, @to.y - @from.y)
  (east, south) = (point.x - @from.x, point.y - @from.y)
  along = east * run + south * rise
  length_squared = run * run + rise * rise
  if along <= 0 { return distance_squared(point, @from) <= feet * feet }
  if along >= length_squared { return distance_squared(point, @to) <= feet * feet }

  across = east * rise - south * run
  across * across <= feet * feet * length_squared
}

fn distance_squared(a: Point, b: Point) -> Int {
  (a.x - b.x) * (a.x - b.x) + (a.y - b.y) * (a.y - b.y)
}

// The cross product, whose sign says which way `b` turns from `a`. It's 0 if they're parallel.
pub fn turn(a: Edge, b: Edge) -> Int {
  (a.to.x - a.from.x) * (b.to.y - b.from.y) - (a.to.y - a.from.y) * (b.to.x - b.from.x)
}

// The edges' lines meet `on_a / whole` of the way along a, and `on_b / whole` of the way along b.
fn cross(a: Edge, b: Edge) -> Bool {
  link = Edge { from: b.from, to: a.from }
  (on_a, on_b, whole) = (turn(b, link), turn(a, link), turn(a, b))
  if whole > 0 { return 0 <= on_a <= whole and 0 <= on_b <= whole }
  whole < 0 and whole <= on_a <= 0 and whole <= on_b <= 0
}

// A spot on each of two edges, which is `on_a / whole` or `on_b / whole` of the way along it.
pub spec data Spots { on_a: Int, on_b: Int, whole: Int }

pub spec fn are_on_edges(spots: Spots) -> Bool {
  spots.whole > 0 and 0 <= spots.on_a <= spots.whole and 0 <= spots.on_b <= spots.whole
}

// How far east the spot on a is from the one on b, times `whole`.
pub spec fn gap_east(a: Edge, b: Edge, spots: Spots) -> Int {
  spots.whole * (a.from.x - b.from.x)
    + spots.on_a * (a.to.x - a.from.x)
    - spots.on_b * (b.to.x - b.from.x)
}

pub spec fn gap_south(a: Edge, b: Edge, spots: Spots) -> Int {
  spots.whole * (a.from.y - b.from.y)
    + spots.on_a * (a.to.y - a.from.y)
    - spots.on_b * (b.to.y - b.from.y)
}

pub spec fn is_in_circle(x: Int, y: Int, radius: Int) -> Bool { x * x + y * y <= radius * radius }

pub spec fn are_close(a: Edge, b: Edge, feet: Feet, spots: Spots) -> Bool {
  are_on_edges(spots)
    and is_in_circle(gap_east(a, b, spots), gap_south(a, b, spots), feet * spots.whole)
}

// Edges that don't cross are nearest at an end of one of them.
pub fn are_within(a: Edge, b: Edge, feet: Feet) -> Bool {
  // No spot along either edge is overlooked, and nobody farther off is counted.
  claim result == any spots: Spots { are_close(a, b, feet, spots) }

  proof nothing_is_invented(a, b, feet)
  prove every spots: Spots {
    if are_close(a, b, feet, spots) { cross(a, b) or is_near_an_end(a, b, feet) }
  } by {
    nothing_is_missed(a, b, feet, spots)
  }

  cross(a, b) or is_near_an_end(a, b, feet)
}

fn is_near_an_end(a: Edge, b: Edge, feet: Feet) -> Bool {
  a.passes_within(feet, b.from)
    or a.passes_within(feet, b.to)
    or b.passes_within(feet, a.from)
    or b.passes_within(feet, a.to)
}
