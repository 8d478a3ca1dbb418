// Why it's enough to try the four ends and the crossing, out of all the spots on two edges.
part of edges

proof fn nothing_is_invented(a: Edge, b: Edge, feet: Feet) {
  claim if cross(a, b) or is_near_an_end(a, b, feet) {
    any spots: Spots { are_close(a, b, feet, spots) }
  }

  if cross(a, b) {
    prove are_close(a, b, feet, meeting(a, b))
  } else if a.passes_within(feet, b.from) {
    (share, whole) = nearest_spot(a, b.from, feet)
    prove are_close(a, b, feet, Spots { on_a: share, on_b: 0, whole })
  } else if a.passes_within(feet, b.to) {
    (share, whole) = nearest_spot(a, b.to, feet)
    prove are_close(a, b, feet, Spots { on_a: share, on_b: whole, whole })
  } else if b.passes_within(feet, a.from) {
    (share, whole) = nearest_spot(b, a.from, feet)
    prove are_close(a, b, feet, Spots { on_a: 0, on_b: share, whole })
  } else if b.passes_within(feet, a.to) {
    (share, whole) = nearest_spot(b, a.to, feet)
    prove are_close(a, b, feet, Spots { on_a: whole, on_b: share, whole })
  }
}

// Two close spots slide toward where the lines meet, which brings them no farther apart. Either
// they get there, and the edges cross, or one of them reaches an end first.
proof fn nothing_is_missed(a: Edge, b: Edge, feet: Feet, spots: Spots) {
  require are_close(a, b, feet, spots)
  claim cross(a, b) or is_near_an_end(a, b, feet)

  if not cross(a, b) {
    goal = meeting(a, b)
    (stay, go) = weights_to_an_end(spots, goal)
    sliding_stays_close(a, b, feet, spots, goal, stay, go)
    a_close_end_is_found(a, b, feet, blend(spots, goal, stay, go))
  }
}

// Where the lines meet. For parallel ones `whole` is 0, and this is a direction along them both.
spec fn meeting(a: Edge, b: Edge) -> Spots {
  claim gap_east(a, b, result) == 0 and gap_south(a, b, result) == 0
  claim result.whole >= 0 and (result.whole > 0 or result.on_a != 0 or result.on_b != 0)
  claim are_on_edges(result) == cross(a, b)

  link = Edge { from: b.from, to: a.from }
  if turn(a, b) > 0 {
    Spots { on_a: turn(b, link), on_b: turn(a, link), whole: turn(a, b) }
  } else if turn(a, b) < 0 {
    Spots { on_a: -turn(b, link), on_b: -turn(a, link), whole: -turn(a, b) }
  } else if a.from.x != a.to.x or b.from.x != b.to.x {
    Spots { on_a: b.to.x - b.from.x, on_b: a.to.x - a.from.x, whole: 0 }
  } else if a.from.y != a.to.y or b.from.y != b.to.y {
    Spots { on_a: b.to.y - b.from.y, on_b: a.to.y - a.from.y, whole: 0 }
  } else {
    Spots { on_a: 1, on_b: 0, whole: 0 }
  }
}

spec fn blend(from: Spots, goal: Spots, stay: Int, go: Int) -> Spots {
  Spots {
    on_a: stay * from.on_a + go * goal.on_a,
    on_b: stay * from.on_b + go * goal.on_b,
    whole: stay * from.whole + go * goal.whole,
  }
}

spec fn has_an_end(spots: Spots) -> Bool {
  spots.on_a == 0 or spots.on_a == spots.whole or spots.on_b == 0 or spots.on_b == spots.whole
}

// The blend at which a slide first reaches one of the four ends.
spec fn weights_to_an_end(from: Spots, goal: Spots) -> (Int, Int) {
  require are_on_edges(from) and not are_on_edges(goal)
  require goal.whole >= 0 and (goal.whole > 0 or goal.on_a != 0 or goal.on_b != 0)
  claim result.0 > 0 and result.1 >= 0
  claim are_on_edges(blend(from, goal, result.0, result.1))
  claim has_an_end(blend(from, goal, result.0, result.1))

  first = stopped((0, 1), from.on_a, goal.on_a)
  second = stopped(first, from.on_b, goal.on_b)
  third = stopped(second, from.whole - from.on_a, goal.whole - goal.on_a)
  stopped(third, from.whole - from.on_b, goal.whole - goal.on_b)
}

// Cuts a slide short if it would use up more than the room that there is before one end.
spec fn stopped(weights: (Int, Int), room: Int, room_at_goal: Int) -> (Int, Int) {
  if weights.0 * room + weights.1 * room_at_goal < 0 { (-room_at_goal, room) } else { weights }
}

proof fn sliding_stays_close(
  a: Edge,
  b: Edge,
  feet: Feet,
  from: Spots,
  goal: Spots,
  stay: Int,
  go: Int,
) {
  require are_close(a, b, feet, from) and are_on_edges(blend(from, goal, stay, go))
  require gap_east(a, b, goal) == 0 and gap_south(a, b, goal) == 0
  require stay > 0 and go >= 0 and goal.whole >= 0
  claim are_close(a, b, feet, blend(from, goal, stay, go))

  slid = blend(from, goal, stay, go)
  prove gap_east(a, b, slid) == stay * gap_east(a, b, from) + go * gap_east(a, b, goal)
  prove gap_south(a, b, slid) == stay * gap_south(a, b, from) + go * gap_south(a, b, goal)
  a_circle_scales(
    gap_east(a, b, from),
    gap_south(a, b, from),
    feet * from.whole,
    stay,
    feet * slid.whole,
  )
}

proof fn a_circle_scales(x: Int, y: Int, radius: Int, scale: Int, larger: Int) {
  require is_in_circle(x, y, radius) and 0 <= scale * radius <= larger
  claim is_in_circle(scale * x, scale * y, larger)
}

proof fn a_close_end_is_found(a: Edge, b: Edge, feet: Feet, spots: Spots) {
  require are_close(a, b, feet, spots) and has_an_end(spots)
  claim is_near_an_end(a, b, feet)

  if spots.on_b == 0 {
    a_close_point_is_found(a, b.from, feet, spots.on_a, spots.whole)
  } else if spots.on_b == spots.whole {
    a_close_point_is_found(a, b.to, feet, spots.on_a, spots.whole)
  } else if spots.on_a == 0 {
    a_close_point_is_found(b, a.from, feet, spots.on_b, spots.whole)
  } else {
    a_close_point_is_found(b, a.to, feet, spots.on_b, spots.whole)
  }
}

// Whether the spot `share / whole` of the way along an edge is within `feet` of a point.
spec fn is_close(edge: Edge, point: Point, feet: Feet, share: Int, whole: Int) -> Bool {
  whole > 0
    and 0 <= share <= whole
    and is_in_circle(
      whole * (point.x - edge.from.x) - share * (edge.to.x - edge.from.x),
      whole * (point.y - edge.from.y) - share * (edge.to.y - edge.from.y),
      feet * whole,
    )
}

spec fn nearest_spot(edge: Edge, point: Point, feet: Feet) -> (Int, Int) {
  require edge.passes_within(feet, point)
  claim is_close(edge, point, feet, result.0, result.1)

  (run, rise) = (edge.to.x - edge.from.x, edge.to.y - edge.from.y)
  along = (point.x - edge.from.x) * run + (point.y - edge.from.y) * rise
  length_squared = run * run + rise * rise
  proof the_foot_is_close(point.x - edge.from.x, point.y - edge.from.y, run, rise, feet)
  if along <= 0 {
    (0, 1)
  } else if along >= length_squared {
    (1, 1)
  } else {
    (along, length_squared)
  }
}

// The foot of the perpendicular is as far from a point as the whole line is.
proof fn the_foot_is_close(east: Int, south: Int, run: Int, rise: Int, feet: Int) {
  spec along = east * run + south * rise
  spec across = east * rise - south * run
  spec whole = run * run + rise * rise
  claim if across * across <= feet * feet * whole {
    is_in_circle(whole * east - along * run, whole * south - along * rise, feet * whole)
  }
}

proof fn a_close_point_is_found(edge: Edge, point: Point, feet: Feet, share: Int, whole: Int) {
  require is_close(edge, point, feet, share, whole)
  claim edge.passes_within(feet, point)

  (run, rise) = (edge.to.x - edge.from.x, edge.to.y - edge.from.y)
  (east, south) = (point.x - edge.from.x, point.y - edge.from.y)
  along = east * run + south * rise
  if along <= 0 {
    behind_an_end(east, south, run, rise, feet, share, whole)
  } else if along >= run * run + rise * rise {
    behind_an_end(east - run, south - rise, -run, -rise, feet, whole - share, whole)
  } else {
    beside_the_edge(east, south, run, rise, feet, share, whole)
  }
}

// From behind an edge's end, every other spot on it is farther than that end.
proof fn behind_an_end(
  east: Int,
  south: Int,
  run: Int,
  rise: Int,
  feet: Int,
  share: Int,
  whole: Int,
) {
  require whole > 0 and share >= 0 and east * run + south * rise <= 0
  require is_in_circle(whole * east - share * run, whole * south - share * rise, feet * whole)
  claim is_in_circle(east, south, feet)
}

// No spot on a line is nearer than the foot of the perpendicular.
proof fn beside_the_edge(
  east: Int,
  south: Int,
  run: Int,
  rise: Int,
  feet: Int,
  share: Int,
  whole: Int,
) {
  require whole > 0
  require is_in_circle(whole * east - share * run, whole * south - share * rise, feet * whole)
  claim (east * rise - south * run) * (east * rise - south * run)
    <= feet * feet * (run * run + rise * rise)

  (x, y) = (whole * east - share * run, whole * south - share * rise)
  (across, along) = (east * rise - south * run, x * run + y * rise)
  length_squared = run * run + rise * rise

  // By Pythagoras, the gap splits into a part across the line and a part along it.
  prove (x * x + y * y) * length_squared == whole * whole * (across * across) + along * along
  scaling_keeps_order(x * x + y * y, (feet * whole) * (feet * whole), length_squared)
  squares_cancel(across * across, feet * feet * length_squared, whole, along)
}

proof fn scaling_keeps_order(less: Int, more: Int, scale: Int) {
  claim if less <= more and scale >= 0 { scale * less <= scale * more }
}

proof fn squares_cancel(less: Int, more: Int, scale: Int, spare: Int) {
  require scale > 0 and scale * scale * less + spare * spare <= scale * scale * more
  claim less <= more
}
