import random
import ./shapes { point, polygon }

// Tries both orders, which have to agree.
fn overlap(a: Str, b: Str) -> Bool {
  is_found = find_overlap(polygon(a), polygon(b)) is not none
  expect is_found == (find_overlap(polygon(b), polygon(a)) is not none)
  is_found
}

const square = "0,0 4,0 4,4 0,4"

test "polygons that only touch don't overlap" {
  whole_edge = "4,0 8,0 8,4 4,4"
  part_of_edge = "4,1 8,1 8,3 4,3"
  corner_to_corner = "4,4 8,4 8,8"
  corner_to_edge = "4,2 8,0 8,4"
  wrapped_around = "4,0 8,0 8,8 0,8 0,4 4,4"
  expect not overlap(
    square,
    each(whole_edge, part_of_edge, corner_to_corner, corner_to_edge, wrapped_around),
  )
}

test "an overlap is found even if no edges cross" {
  well_inside = "1,1 2,1 2,2"
  inscribed = "2,0 4,2 2,4 0,2"
  half = "0,0 4,0 4,4"
  slid_along = "2,0 6,0 6,4 2,4"
  expect overlap(square, each(square, well_inside, inscribed, half, slid_along))
}

test "an overlap is found even if no corner is inside" {
  expect overlap(square, "-1,1 5,1 5,2 -1,2")
}

test "the thinnest sliver is an overlap" {
  below = "0,0 900,0 900,300"
  expect not overlap(below, "0,0 3,1 900,300 0,300")
  expect overlap(below, "0,0 3,0.999999999 900,300 0,300")
}

// Counterclockwise from the east.
const compass = [(1, 0), (1, 1), (0, 1), (-1, 1), (-1, 0), (-1, -1), (0, -1), (1, -1)]

fn wedge_of(first: Int, eighths: Int, reach: Int) -> Wedge {
  ends = [compass[first], compass[(first + eighths) % 8]].map(
    ((x, y)) => point("{x * reach},{y * reach}")
  )
  Wedge { tip: point("0,0"), first: ends[0], last: ends[1] }
}

// An overlap has several corners, so whole polygons can hide a mistake at one of them.
test "two wedges overlap just when they share an eighth of the compass" {
  (first, eighths) = (each(0..8), each(1..8))
  for other_first in 0..8 {
    for other_eighths in 1..8 {
      is_shared = List
        .filled_by(8, at => at)
        .any(
          at => (at - first).floor_mod(8) < eighths
            and (at - other_first).floor_mod(8) < other_eighths
        )
      for reach in 1..=3 {
        other = wedge_of(other_first, other_eighths, reach)
        expect wedge_of(first, eighths, 2).overlaps(other) == is_shared
      }
    }
  }
}

// The plain model uses floats, which are accurate enough on a grid this small. It cuts the plane at
// every x where something happens, and then tries a point in each cell of each strip.
data Line { x0: F64, y0: F64, x1: F64, y1: F64 }

fn lines_of(shape: Polygon) -> List<Line> {
  shape.edges.filter(edge => edge.start.x != edge.end.x).map(edge => Line {
    x0: F64(edge.start.x.units) / 1e9,
    y0: F64(edge.start.y.units) / 1e9,
    x1: F64(edge.end.x.units) / 1e9,
    y1: F64(edge.end.y.units) / 1e9,
  })
}

fn Line.slope(self) -> F64 { (@y1 - @y0) / (@x1 - @x0) }
fn Line.y_at(self, x: F64) -> F64 { @y0 + @slope() * (x - @x0) }

fn heights_at(lines: [Line], x: F64) -> List<F64> {
  lines.filter(line => (line.x0 < x) != (line.x1 < x)).map(line => line.y_at(x))
}

fn midpoints(take cuts: List<F64>) -> List<F64> {
  cuts.sort_by(cut => cut)
  var middles = List<F64>()
  for at in 1..cuts.size {
    if cuts[at] - cuts[at - 1] > 1e-9 { middles.push((cuts[at] + cuts[at - 1]) / 2.0) }
  }

  middles
}

fn share_area(a: [Line], b: [Line]) -> Bool {
  var cuts = a.map(line => line.x0) + b.map(line => line.x0)
  for p in a {
    for q in b {
      if p.slope() != q.slope() {
        cuts.push((q.y_at(0.0) - p.y_at(0.0)) / (p.slope() - q.slope()))
      }
    }
  }

  midpoints(cuts).any(x => {
    (in_a, in_b) = (heights_at(a, x), heights_at(b, x))
    midpoints(in_a + in_b)
      .any(y => in_a.count(h => h < y) % 2 == 1 and in_b.count(h => h < y) % 2 == 1)
  })
}

// On so small a grid, corners and edges often coincide.
fn small_polygon(edit rng: random.Rng) -> Polygon {
  (left, bottom) = (rng.below(2), rng.below(2))
  loop {
    corners =
      List.filled_by(3 + rng.below(4), _ => point("{left + rng.below(3)},{bottom + rng.below(3)}"))
    return Polygon.new(corners) catch _ { continue }
  }
}

test "overlaps are those that a plain model finds" {
  var rng = random.new(1), overlapping = 0
  for _ in 0..5_000 {
    a = small_polygon(edit rng)
    b = small_polygon(edit rng)
    expected = share_area(lines_of(a), lines_of(b))
    expect (find_overlap(a, b) is not none) == expected
    if expected { overlapping += 1 }
  }

  expect 1_000 < overlapping < 4_000  // Both answers were tried often.
}

// The corners of a polygon with up to eight, on a grid of 5 by 5.
fn random_corners(edit rng: random.Rng) -> List<(Int, Int)> {
  (size, count) = (2 + rng.below(4), 3 + rng.below(6))
  (left, bottom) = (rng.below(6 - size), rng.below(6 - size))
  loop {
    corners = List.filled_by(
      3 + rng.below(count - 2),
      _ => (left + rng.below(size), bottom + rng.below(size)),
    )
    _ = placed(corners, :plain) catch _ { continue }
    return corners
  }
}

// Ways to move the plane that can't make or remove an overlap.
type Placement = plain | tiny | mirrored | huge_and_thin

fn placed(corners: [(Int, Int)], placement: Placement) -> Polygon {
  huge = 200_000_000_000_000_000
  Polygon.new(corners.map(((x, y)) => {
    (x_billionths, y_billionths) = match placement {
      :plain => (x * 1_000_000_000, y * 1_000_000_000)
      :tiny => (x - 2, y - 2)
      :mirrored => (y * 1_000_000_000, x * 1_000_000_000)
      :huge_and_thin => (huge * (x - y) + x, huge * (x - y) + 2 * x)
    }

    point("{x_billionths}e-9,{y_billionths}e-9")
  }))
}

test "the answer is the model's at any scale, and even for slivers" (seed: u64) {
  var rng = random.new(seed)
  for _ in 0..20 {
    a = random_corners(edit rng)
    b = random_corners(edit rng)
    expected = share_area(lines_of(placed(a, :plain)), lines_of(placed(b, :plain)))
    for placement in Placement.all {
      expect (find_overlap(placed(a, placement), placed(b, placement)) is not none) == expected
    }
  }
}
