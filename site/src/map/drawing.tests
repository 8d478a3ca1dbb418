test "a frame is centered on its points, and widens to hold a tall parcel" {
  frame = frame_around(outlines.rectangle(100, 100, 200, 400), 50, 50)
  expect frame == Frame { left: -250, top: 50, width: 800, height: 400 }
  expect frame.scale_feet() == 100
}

test "an L-shaped parcel's label is on its own land" {
  corners =
    [(0, 0), (300, 0), (300, 30), (30, 30), (30, 300), (0, 300)].map(((x, y)) => Point { x, y })
  expect outlines.encloses(corners, label_spot(corners))
}

test "the tape runs to the middle of an edge if that's nearest" {
  wedge = [(60, 130), (90, 300), (30, 300)].map(((x, y)) => Point { x, y })
  tape = shortest_tape(outlines.rectangle(0, 0, 100, 100), wedge)
  expect tape == Tape { x1: 60.0, y1: 130.0, x2: 60.0, y2: 100.0 }
}
