part of polygons

spec fn is_path(edges: [Edge]) -> Bool {
  every at in 1..edges.size { edges[at - 1].end == edges[at].start }
}

// Without its edges of no length, a path is still a path, with the same ends and the same corners.
proof fn stops_can_be_dropped(edges: [Edge]) {
  require is_path(edges)

  spec kept = edges.filter(edge => edge.start != edge.end)
  claim is_path(kept)
  claim if kept.size > 0 {
    kept[0].start == edges[0].start and kept[kept.size - 1].end == edges[edges.size - 1].end
  }

  claim if kept.size == 0 {
    every edge in edges { edge.start == edges[0].start and edge.end == edge.start }
  }

  claim every edge in edges {
    edge.end == edges[0].start or any other in kept { other.end == edge.end }
  }

  if edges.size > 0 { stops_can_be_dropped(edges[..edges.size - 1]) }
}

spec fn is_turned(edges: [Edge], turned: [Edge]) -> Bool {
  turned.size == edges.size
    and every at, edge in turned { edge == edges[edges.size - 1 - at].reversed() }
}

proof fn direction_is_ignored(edge: Edge, point: Point) {
  claim lies_on(edge.reversed(), point) == lies_on(edge, point)
  claim is_right_of(edge.reversed(), point) == is_right_of(edge, point)
}

proof fn crossing_ignores_direction(a: Edge, b: Edge) {
  claim cut_through_each_other(a.reversed(), b.reversed()) == cut_through_each_other(a, b)
}

proof fn turning_keeps_it_simple(edges: [Edge], turned: [Edge]) {
  require is_turned(edges, turned), is_closed(edges), is_simple(edges)
  claim every at in 0..turned.size {
    every other_at in 0..turned.size { is_clear_of(turned, at, other_at) }
  } by {
    (own, other) = (edges.size - 1 - at, edges.size - 1 - other_at)
    previous = if own == 0 { edges.size - 1 } else { own - 1 }
    prove edges[previous].end == turned[at].end
    crossing_ignores_direction(edges[own], edges[other])
  }
}

proof fn turning_keeps_the_shape(edges: [Edge], turned: [Edge]) {
  require is_turned(edges, turned)
  claim every point: Point {
    is_on_any(turned, point) == is_on_any(edges, point)
      and crossings(turned, point) == crossings(edges, point)
  } by {
    turning_keeps_the_point(edges, turned, point)
  }
}

proof fn turning_keeps_the_point(edges: [Edge], turned: [Edge], point: Point) {
  require is_turned(edges, turned)
  claim is_on_any(turned, point) == is_on_any(edges, point)
  claim crossings(turned, point) == crossings(edges, point)

  if edges.size > 0 {
    direction_is_ignored(edges[0], point)
    turning_keeps_the_point(edges[1..], turned[..turned.size - 1], point)
  }
}

proof fn ray_agrees_with_sides(a: Point, b: Point, c: Point, point: Point) {
  require signed_area(a, b, c) > 0

  spec ab = Edge { start: a, end: b }
  spec bc = Edge { start: b, end: c }
  spec ca = Edge { start: c, end: a }
  spec crossed =
    Int(is_right_of(ab, point)) + Int(is_right_of(bc, point)) + Int(is_right_of(ca, point))
  claim (lies_on(ab, point) or lies_on(bc, point) or lies_on(ca, point) or crossed % 2 == 1)
    == (signed_area(a, b, point) >= 0
      and signed_area(b, c, point) >= 0
      and signed_area(c, a, point) >= 0)

  // The point is the mean of the corners, each weighted by the area that's opposite it.
  (u, v, w) = (signed_area(b, c, point), signed_area(c, a, point), signed_area(a, b, point))
  (x, y) = (point.x.units, point.y.units)
  prove u + v + w == signed_area(a, b, c)
  prove u * (a.x.units - x) + v * (b.x.units - x) + w * (c.x.units - x) == 0
  prove u * (a.y.units - y) + v * (b.y.units - y) + w * (c.y.units - y) == 0
}

proof fn scaling_keeps_the_side(small: Edge, point: Point, large: Edge, moved: Point, scale: Int) {
  require scale >= 1, is_scaled(point, moved, scale)
  require is_scaled(small.start, large.start, scale), is_scaled(small.end, large.end, scale)
  claim lies_on(small, point) == lies_on(large, moved)
  claim is_right_of(small, point) == is_right_of(large, moved)

  prove signed_area(large.start, large.end, moved)
    == scale * scale * signed_area(small.start, small.end, point)
}

proof fn scaling_keeps_the_point(
  small: [Edge],
  point: Point,
  large: [Edge],
  moved: Point,
  scale: Int,
) {
  require scale >= 1, are_scaled(small, large, scale), is_scaled(point, moved, scale)
  claim is_on_any(small, point) == is_on_any(large, moved)
  claim crossings(small, point) == crossings(large, moved)

  if small.size > 0 {
    scaling_keeps_the_side(small[0], point, large[0], moved, scale)
    scaling_keeps_the_point(small[1..], point, large[1..], moved, scale)
  }
}
