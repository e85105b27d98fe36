// Polygons whose outlines neither cross nor touch themselves. They may be concave.
import ./geometry { Edge, Point, is_right_of, lies_on }

// The edges run counterclockwise, so the inside is on the left of each.
pub type Polygon { pub readonly edges: List<Edge> }

pub type Flaw = too_few_corners | crosses_itself(Edge, Edge) | touches_itself(Point)

pub fn Flaw.message(self) -> Text {
  match self {
    :too_few_corners => "it has fewer than three corners"
    :crosses_itself(a, b) => "its edge {a.text()} crosses its edge {b.text()}"
    :touches_itself(corner) => "it touches itself at {corner.text()}"
  }
}

fn edges_around(corners: [Point]) -> List<Edge> {
  List.filled_by(corners.size, at => Edge {
    start: corners[at],
    end: corners[(at + 1) % corners.size],
  })
}

fn find_flaw(edges: [Edge]) -> Flaw? {
  if edges.size < 3 { return :too_few_corners }
  for at, edge in edges {
    next_at = (at + 1) % edges.size
    for other_at, other in edges {
      if other_at == at { continue }
      if other_at > at and edge.crosses(other) { return :crosses_itself(edge, other) }
      if other_at != next_at and other.has(edge.end) { return :touches_itself(edge.end) }
    }
  }

  none
}

// An outline turns the way that it runs at its leftmost corner, or the lowest of those.
fn runs_counterclockwise(edges: [Edge]) -> Bool {
  at = edges.find_min_by(edge => (edge.end.x, edge.end.y)) else panic("a polygon has edges")
  edges[at].side_of(edges[(at + 1) % edges.size].end) == :left
}

// The corners may run either way around. One may be given twice in a row, or again at the end.
pub fn Polygon.new(corners: [Point]) -> Polygon {
  edges = edges_around(corners).filter(edge => edge.start != edge.end)
  if find_flaw(edges) is some(flaw) { fail flaw }
  if runs_counterclockwise(edges) { return Polygon { edges } }
  Polygon { edges: edges.reversed().map(edge => Edge { start: edge.end, end: edge.start }) }
}

pub fn Polygon.corners(self) -> List<Point> { @edges.map(edge => edge.start) }

pub spec fn is_on_border(polygon: Polygon, point: Point) -> Bool {
  any edge in polygon.edges { lies_on(edge, point) }
}

// The even-odd rule: a ray from a point inside crosses the outline an odd number of times.
pub spec fn is_covered(polygon: Polygon, point: Point) -> Bool {
  is_on_border(polygon, point) or polygon.edges.count(edge => is_right_of(edge, point)) % 2 == 1
}

// Whether the point is inside the polygon or on its border.
pub fn Polygon.covers(self, point: Point) -> Bool {
  claim never panics
  claim result == is_covered(self, point)

  @edges.any(edge => edge.has(point)) or @edges.count(edge => edge.passes_right_of(point)) % 2 == 1
}
