// Points and edges in the plane of the chart. Every test is exact: it multiplies whole numbers, and
// never divides.
import ./units { Scale, Scaled }

// x is the reference value, and y is the meter's.
pub data Point { x: Scaled, y: Scaled }

pub data Edge { start: Point, end: Point }

pub fn Edge.reversed(self) -> Edge { Edge { start: @end, end: @start } }

// Writes a corner in its file's own numbers, given what they were multiplied by.
pub fn Point.text(self, scale: Scale) -> Text {
  "({units.unscaled_text(@x, scale)}, {units.unscaled_text(@y, scale)})"
}

pub fn Edge.text(self, scale: Scale) -> Text { "from {@start.text(scale)} to {@end.text(scale)}" }

// Twice the area of a triangle, which is negative if its corners run clockwise. Arithmetic in a
// spec has no limit on its size.
pub spec fn signed_area(a: Point, b: Point, c: Point) -> Int {
  a.x.units * (b.y.units - c.y.units)
    + b.x.units * (c.y.units - a.y.units)
    + c.x.units * (a.y.units - b.y.units)
}

pub spec fn lies_on(edge: Edge, point: Point) -> Bool {
  (a, b) = (edge.start, edge.end)
  signed_area(a, b, point) == 0
    and (a.x <= point.x <= b.x or b.x <= point.x <= a.x)
    and (a.y <= point.y <= b.y or b.y <= point.y <= a.y)
}

// Whether the edge crosses a ray that goes right from the point. An edge includes its lower end and
// not its upper one, so a ray through a corner is counted correctly.
pub spec fn is_right_of(edge: Edge, point: Point) -> Bool {
  (a, b) = (edge.start, edge.end)
  (a.y <= point.y < b.y and signed_area(a, b, point) > 0)
    or (b.y <= point.y < a.y and signed_area(a, b, point) < 0)
}

// Whether the other edge has an end on each side of this edge's line.
spec fn straddles(other: Edge, edge: Edge) -> Bool {
  at_start = signed_area(edge.start, edge.end, other.start)
  at_end = signed_area(edge.start, edge.end, other.end)
  at_start < 0 < at_end or at_end < 0 < at_start
}

pub spec fn cut_through_each_other(a: Edge, b: Edge) -> Bool { straddles(a, b) and straddles(b, a) }

// Where a point is, for someone who looks along an edge from its start.
pub type Side = left | in_line | right

pub fn Edge.side_of(self, point: Point) -> Side {
  claim never panics
  claim (result == :left) == (signed_area(@start, @end, point) > 0)
  claim (result == :right) == (signed_area(@start, @end, point) < 0)

  rising = i128(@end.x.units - @start.x.units) * (point.y.units - @start.y.units)
  falling = i128(@end.y.units - @start.y.units) * (point.x.units - @start.x.units)
  if rising > falling { :left } else if rising < falling { :right } else { :in_line }
}

// An edge includes both of its ends.
pub fn Edge.has(self, point: Point) -> Bool {
  claim result == lies_on(self, point)

  min(@start.x, @end.x) <= point.x <= max(@start.x, @end.x)
    and min(@start.y, @end.y) <= point.y <= max(@start.y, @end.y)
    and @side_of(point) == :in_line
}

pub fn Edge.passes_right_of(self, point: Point) -> Bool {
  claim result == is_right_of(self, point)

  ends_above = @end.y > point.y
  if ends_above == (@start.y > point.y) { return false }
  @side_of(point) == if ends_above { Side.left } else { Side.right }
}

fn Edge.separates(self, a: Point, b: Point) -> Bool {
  (@side_of(a), @side_of(b)) is (:left, :right) | (:right, :left)
}

// Whether two edges cut through each other. Touching, or running along each other, doesn't count.
pub fn Edge.crosses(self, other: Edge) -> Bool {
  claim result == cut_through_each_other(self, other)

  @separates(other.start, other.end) and other.separates(@start, @end)
}
