part of outlines

// It doesn't matter what `encloses` says of a corner that's exactly on an edge.
proof fn an_edge_under_a_corner_is_near(a: Outline, b: Outline, feet: Feet) {
  claim every i in 0..a.size {
    if east_of(b[0], edge_at(a, i)) == some(0) {
      edges.are_within(edge_at(a, i), edge_at(b, 0), feet)
        and edges.are_within(edge_at(b, 0), edge_at(a, i), feet)
    }
  } by {
    a_corner_on_an_edge_is_near(edge_at(a, i), edge_at(b, 0), feet)
  }
}

proof fn a_corner_on_an_edge_is_near(edge: Edge, other: Edge, feet: Feet) {
  require east_of(other.from, edge) == some(0)
  claim edges.are_within(edge, other, feet) and edges.are_within(other, edge, feet)

  (on_a, whole) = ((other.from.y - edge.from.y).abs(), (edge.to.y - edge.from.y).abs())
  prove edges.are_close(edge, other, feet, edges.Spots { on_a, on_b: 0, whole })
  prove edges.are_close(other, edge, feet, edges.Spots { on_a: 0, on_b: on_a, whole })
}

proof fn all_of_the_map_is_near(a: Outline, b: Outline) {
  claim are_within(a, b, 15_000)

  corners = edges.Spots { on_a: 0, on_b: 0, whole: 1 }
  prove edges.are_close(edge_at(a, 0), edge_at(b, 0), 15_000, corners)
}

proof fn reaching_farther_loses_nobody(a: Outline, b: Outline, near: Feet, far: Feet) {
  require near <= far
  claim if are_within(a, b, near) { are_within(a, b, far) }

  prove every i in 0..a.size {
    every j in 0..b.size {
      if edges.are_within(edge_at(a, i), edge_at(b, j), near) {
        edges.are_within(edge_at(a, i), edge_at(b, j), far)
      }
    }
  } by {
    reaching_farther_loses_no_edge(edge_at(a, i), edge_at(b, j), near, far)
  }
}

proof fn reaching_farther_loses_no_edge(a: Edge, b: Edge, near: Feet, far: Feet) {
  require near <= far
  claim if edges.are_within(a, b, near) { edges.are_within(a, b, far) }
}
