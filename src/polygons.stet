// Polygons whose outlines neither cross nor touch themselves. They may be concave.
part proofs/polygons

import ./geometry { Edge, Point, cut_through_each_other, is_right_of, lies_on, signed_area }
import ./units { Scale }

// The edges run counterclockwise, so the inside is on the left of each.
pub type Polygon { pub readonly edges: List<Edge> }
  claim @edges.size >= 3 and is_closed(@edges)
  claim is_simple(@edges)
  claim every edge in @edges { edge.start != edge.end }

spec fn after(at: Int, size: Int) -> Int {
  if at + 1 == size { 0 } else { at + 1 }
}

spec fn is_closed(edges: [Edge]) -> Bool {
  every at, edge in edges { edge.end == edges[after(at, edges.size)].start }
}

// Whether an edge doesn't cross the other, and only ends on it if that's itself or the next.
spec fn is_clear_of(edges: [Edge], at: Int, other_at: Int) -> Bool {
  not cut_through_each_other(edges[at], edges[other_at])
    and (other_at == at
      or other_at == after(at, edges.size)
      or not lies_on(edges[other_at], edges[at].end))
}

spec fn is_simple(edges: [Edge]) -> Bool {
  every at in 0..edges.size {
    every other_at in 0..edges.size { is_clear_of(edges, at, other_at) }
  }
}

// The outline that a list of corners describes: from each to the next, and from the last to the
// first.
spec fn outline(corners: [Point]) -> [Edge] {
  range_list(0, corners.size)
    .map(at => Edge { start: corners[at], end: corners[after(at, corners.size)] })
}

// Whether the polygon has the same border and the same inside as the outline through these corners.
pub spec fn has_shape(polygon: Polygon, corners: [Point]) -> Bool {
  are_same_shape(polygon.edges, outline(corners))
}

pub type Flaw = too_few_corners | crosses_itself(Edge, Edge) | touches_itself(Point)

pub fn Flaw.message(self, scale: Scale) -> Text {
  match self {
    :too_few_corners => "it has fewer than three corners"
    :crosses_itself(a, b) => "its edge {a.text(scale)} crosses its edge {b.text(scale)}"
    :touches_itself(corner) => "it touches itself at {corner.text(scale)}"
  }
}

fn edges_around(corners: [Point]) -> List<Edge> {
  claim result == outline(corners) and is_closed(result)

  List.filled_by(corners.size, at => Edge {
    start: corners[at],
    end: corners[(at + 1) % corners.size],
  })
}

fn find_flaw(edges: [Edge]) -> Flaw? {
  claim (result is none) == (edges.size >= 3 and is_simple(edges))

  if edges.size < 3 { return :too_few_corners }
  for at, edge in edges {
    invariant every done in 0..at {
      every other_at in 0..edges.size { is_clear_of(edges, done, other_at) }
    }

    next_at = (at + 1) % edges.size
    for other_at, other in edges {
      invariant every done in 0..other_at { is_clear_of(edges, at, done) }

      if other_at == at { continue }
      if other_at > at and edge.crosses(other) { return :crosses_itself(edge, other) }
      if other_at != next_at and other.has(edge.end) { return :touches_itself(edge.end) }
    }
  }

  none
}

// An outline turns the way that it runs at its leftmost corner, or the lowest of those.
fn runs_counterclockwise(edges: [Edge]) -> Bool {
  at = edges.find_min_by(edge => (edge.end.x, edge.end.y)) else panic("a polygon has edges")
  edges[at].side_of(edges[(at + 1) % edges.size].end) == :left
}

// The corners may run either way around. One may be given twice in a row, or again at the end.
pub fn Polygon.new(corners: [Point]) -> Polygon {
  claim if succeeds { has_shape(result, corners) }

  // It's only refused if it has too few corners, or crosses or touches itself.
  spec sides = outline(corners).filter(edge => edge.start != edge.end)
  claim succeeds == (sides.size >= 3 and is_simple(sides))

  edges = without_stops(edges_around(corners))
  if find_flaw(edges) is some(flaw) { fail flaw }
  Polygon { edges: if runs_counterclockwise(edges) { edges } else { turned_around(edges) } }
}

// Drops the edges of no length, which a repeated corner makes.
fn without_stops(edges: [Edge]) -> List<Edge> {
  proved require is_closed(edges)
  claim is_closed(result)
  claim if result.size > 0 { are_same_shape(result, edges) }

  proof stops_can_be_dropped(edges)
  edges.filter(edge => edge.start != edge.end)
}

fn turned_around(edges: [Edge]) -> List<Edge> {
  proved require is_closed(edges) and is_simple(edges)
  claim result.size == edges.size
  claim is_closed(result)
  claim is_simple(result)
  claim are_same_shape(result, edges)

  turned = edges.reversed().map(edge => edge.reversed())
  proof turning_keeps_it_simple(edges, turned)
  proof turning_keeps_the_shape(edges, turned)
  turned
}

pub fn Polygon.corners(self) -> List<Point> {
  claim outline(result) == @edges

  @edges.map(edge => edge.start)
}

spec fn is_on_any(edges: [Edge], point: Point) -> Bool {
  any edge in edges { lies_on(edge, point) }
}

spec fn crossings(edges: [Edge], point: Point) -> Int {
  edges.count(edge => is_right_of(edge, point))
}

spec fn are_same_shape(a: [Edge], b: [Edge]) -> Bool {
  every point: Point {
    is_on_any(a, point) == is_on_any(b, point) and crossings(a, point) == crossings(b, point)
  }
}

pub spec fn is_on_border(polygon: Polygon, point: Point) -> Bool { is_on_any(polygon.edges, point) }

// The even-odd rule: a ray from a point inside crosses the outline an odd number of times.
pub spec fn is_covered(polygon: Polygon, point: Point) -> Bool {
  is_on_border(polygon, point) or crossings(polygon.edges, point) % 2 == 1
}

// This checks the rule above against another that has no ray. A counterclockwise triangle covers
// just the points that aren't to the right of any of its edges.
pub proof fn triangle_covers_its_inside(triangle: Polygon, point: Point) {
  require triangle.edges.size == 3

  spec a = triangle.edges[0].start
  spec b = triangle.edges[1].start
  spec c = triangle.edges[2].start

  require signed_area(a, b, c) > 0

  claim is_covered(triangle, point)
    == (signed_area(a, b, point) >= 0
      and signed_area(b, c, point) >= 0
      and signed_area(c, a, point) >= 0)

  prove triangle.edges
    == [Edge { start: a, end: b }, Edge { start: b, end: c }, Edge { start: c, end: a }]
  ray_agrees_with_sides(a, b, c, point)
}

spec fn is_scaled(small: Point, large: Point, scale: Int) -> Bool {
  large.x.units == small.x.units * scale and large.y.units == small.y.units * scale
}

spec fn are_scaled(small: [Edge], large: [Edge], scale: Int) -> Bool {
  small.size == large.size and every at, edge in small {
    is_scaled(edge.start, large[at].start, scale) and is_scaled(edge.end, large[at].end, scale)
  }
}

// A change of unit never moves a point into a polygon or out of it.
pub proof fn scale_is_ignored(
  small: Polygon,
  point: Point,
  large: Polygon,
  moved: Point,
  scale: Int,
) {
  require scale >= 1, are_scaled(small.edges, large.edges, scale), is_scaled(point, moved, scale)
  claim is_covered(small, point) == is_covered(large, moved)

  scaling_keeps_the_point(small.edges, point, large.edges, moved, scale)
}

// Whether the point is inside the polygon or on its border.
pub fn Polygon.covers(self, point: Point) -> Bool {
  claim never panics
  claim result == is_covered(self, point)

  @edges.any(edge => edge.has(point)) or @edges.count(edge => edge.passes_right_of(point)) % 2 == 1
}
