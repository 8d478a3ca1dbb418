type Small = Int where 0 <= it <= 60

fn shape(corners: [(Int, Int)]) -> List<Point> { corners.map(((x, y)) => Point { x, y }) }

test "a parcel exactly at the distance is within it" {
  (lot, diagonal) = (rectangle(0, 0, 50, 100), rectangle(110, 180, 200, 300))
  expect are_within(lot, diagonal, 100) and not are_within(lot, diagonal, 99)
}

test "distance is between edges, and not between centers or corners" {
  park = rectangle(0, 0, 2000, 1000)
  expect distance(park, rectangle(980, 1040, 1020, 1100)) == 40
  expect distance(park, shape([(1000, 1025), (1100, 1500), (900, 1500)])) == 25
}

test "the edge that closes an outline counts, and a part of a foot rounds up" {
  // The nearest edge is the line x + y = 200, which is 70.7 feet from the corner at 150, 150.
  expect distance(shape([(200, 0), (0, 0), (0, 200)]), rectangle(150, 150, 300, 300)) == 71
}

test "parcels that touch, cross or hold one another are no distance apart" {
  lot = rectangle(100, 100, 200, 200)
  expect distance(lot, rectangle(200, 100, 300, 200)) == 0
  expect distance(lot, rectangle(0, 140, 300, 160)) == 0
  expect distance(lot, rectangle(140, 140, 160, 160)) == 0
  expect distance(rectangle(140, 140, 160, 160), lot) == 0
}

test "a parcel in the notch of another isn't inside it" {
  bracket =
    shape([(0, 0), (300, 0), (300, 300), (200, 300), (200, 100), (100, 100), (100, 300), (0, 300)])
  expect distance(bracket, rectangle(130, 200, 160, 250)) == 30
}

test "opposite corners of the map can be measured" {
  expect distance(rectangle(0, 0, 1, 1), rectangle(9999, 9999, 10_000, 10_000)) == 14_140
  expect distance(shape([(0, 0), (10_000, 0), (0, 10_000)]), rectangle(9999, 9999, 10_000, 10_000))
    == 7070
}

test "rectangles are as far apart as Pythagoras says" (a: [Small; 4], b: [Small; 4]) {
  east = max(0, max(a[0] - (b[0] + b[2] + 1), b[0] - (a[0] + a[2] + 1)))
  south = max(0, max(a[1] - (b[1] + b[3] + 1), b[1] - (a[1] + a[3] + 1)))
  found = distance(
    rectangle(a[0], a[1], a[0] + a[2] + 1, a[1] + a[3] + 1),
    rectangle(b[0], b[1], b[0] + b[2] + 1, b[1] + b[3] + 1),
  )
  expect F64(found) == F64(east * east + south * south).sqrt().ceil()
}

test "an outline can't cross itself, repeat a corner or be flat" {
  expect is_simple(rectangle(0, 0, 50, 100)) and is_simple(shape([(0, 0), (9, 0), (0, 9)]))
  expect not is_simple(shape([(0, 0), (80, 50), (80, 0), (0, 20)]))
  expect not is_simple(shape([(0, 0), (50, 0), (50, 0), (0, 50)]))
  expect not is_simple(shape([(0, 0), (50, 0), (20, 0), (0, 50)]))
  expect not is_simple(shape([(0, 0), (10, 10), (20, 20)]))
  expect not is_simple(shape([(0, 0), (10, 10)])) and not is_simple([])
}

expect area(shape([(10, 10), (10, 50), (40, 10)])) == 600
