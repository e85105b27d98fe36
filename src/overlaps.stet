// Finds whether two polygons share any area. Sharing an edge or a corner doesn't count.
//
// An area that they share has corners of its own. Each is either where two edges cross, or a corner
// of one of the polygons. So it's enough to look in those places, and no new point is ever computed
// or rounded.
import ./geometry { Edge, Point, cut_through_each_other, lies_on }
import ./polygons { Polygon, is_covered, is_on_border }
import ./units { Scale }

pub type Overlap = edges_cross(Edge, Edge) | beside_corner(Point)

pub fn Overlap.message(self, scale: Scale) -> Text {
  match self {
    :edges_cross(a, b) => "the edge {a.text(scale)} crosses the edge {b.text(scale)}"
    :beside_corner(corner) => "both cover the area beside {corner.text(scale)}"
  }
}

// What a polygon covers close to a point on its border: the angle at `tip` that sweeps
// counterclockwise from the direction of `first` to that of `last`.
data Wedge { tip: Point, first: Point, last: Point }

// Whether it takes less than half a turn to sweep to the direction of `point`.
fn Wedge.is_in_first_half(self, point: Point) -> Bool {
  first_ray = Edge { start: @tip, end: @first }
  match first_ray.side_of(point) {
    :left => true
    :right => false
    :in_line => not Edge { start: @first, end: point }.has(@tip)
  }
}

// The direction of `first` is included and that of `last` isn't, so two wedges that only meet along
// a ray don't hold each other's first.
fn Wedge.holds_direction_of(self, point: Point) -> Bool {
  is_early = @is_in_first_half(point)
  if is_early != @is_in_first_half(@last) { return is_early }
  Edge { start: @tip, end: point }.side_of(@last) == :left
}

fn Wedge.overlaps(self, other: Wedge) -> Bool {
  @holds_direction_of(other.first) or other.holds_direction_of(@first)
}

// Returns none if the point isn't on the polygon's border.
fn wedge_at(polygon: Polygon, tip: Point) -> Wedge? {
  claim never panics

  // Each edge starts where another ends, so if one leaves the tip, one arrives there.
  prove every at, edge in polygon.edges {
    polygon.edges[if at == 0 { polygon.edges.size - 1 } else { at - 1 }].end == edge.start
  }

  leaving = try polygon.edges.first_where(edge => edge.has(tip) and edge.end != tip)
  arriving = polygon.edges.first_where(edge => edge.has(tip) and edge.start != tip)
    else panic("an outline is closed")
  Wedge { tip, first: leaving.end, last: arriving.start }
}

spec fn has_no_corner_inside(a: Polygon, b: Polygon) -> Bool {
  every edge in a.edges { is_on_border(b, edge.end) or not is_covered(b, edge.end) }
}

// Whether neither polygon has an edge that crosses one of the other's, or a corner inside it. Two
// that pass can still overlap where they touch, as two equal ones do. Only the wedges find that.
pub spec fn stay_outside_each_other(a: Polygon, b: Polygon) -> Bool {
  (every edge in a.edges {
    every other in b.edges { not cut_through_each_other(edge, other) }
  })
    and has_no_corner_inside(a, b)
    and has_no_corner_inside(b, a)
}

// Returns a corner of `a` beside which both polygons cover some area.
fn find_corner_in_both(a: Polygon, b: Polygon) -> Point? {
  claim if result is none { has_no_corner_inside(a, b) }

  for at, arriving in a.edges {
    corner = arriving.end
    if not b.covers(corner) { continue }
    other = wedge_at(b, corner) else return corner
    own = Wedge { tip: corner, first: a.edges[(at + 1) % a.edges.size].end, last: arriving.start }
    if own.overlaps(other) { return corner }
  }

  none
}

pub fn find_overlap(a: Polygon, b: Polygon) -> Overlap? {
  claim never panics
  claim if result is none { stay_outside_each_other(a, b) }

  for edge in a.edges {
    if b.edges.first_where(other => edge.crosses(other)) is some(other) {
      return :edges_cross(edge, other)
    }
  }

  :beside_corner(try (find_corner_in_both(a, b) else find_corner_in_both(b, a)))
}
