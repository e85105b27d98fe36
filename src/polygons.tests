import random
import ./shapes { point, polygon }

test "a concave polygon covers its inside and its border, whichever way it runs" {
  notched = polygon(each("0,0 4,0 4,4 2,2 0,4", "0,4 2,2 4,4 4,0 0,0"))
  for inside in "1,1 1,2 3,2 0,0 2,0 4,4 2,2 3,3 0,2".words() {
    expect notched.covers(point(inside))
  }

  for outside in "2,3 2,4 -1,0 -1,2 -1,4 5,0 5,5".words() {
    expect not notched.covers(point(outside))
  }
}

test "a slanted border is exact where floats aren't" {
  // In floats, 1.2 * 4.1 isn't 4.92.
  below = polygon("0,0 30,0 30,36")
  expect below.covers(point("4.1,4.92"))
  expect not below.covers(point("4.1,4.920000001"))
}

test "the largest amounts are still exact to the last place" {
  below = polygon("-1e9,-1e9 1e9,-1e9 1e9,1e9")
  expect below.covers(point("999999999.999999998,999999999.999999998"))
  expect not below.covers(point("999999999.999999998,999999999.999999999"))
}

test "the edges always run counterclockwise" {
  square = polygon(each("0,0 2,0 2,2 0,2 0,1", "0,1 0,2 2,2 2,0 0,0"))
  expect square.edges.all(edge => edge.side_of(point("1,1")) == :left)
}

test "a corner may be repeated at once, or to close the outline" {
  expect polygon("0,0 1,0 1,0 0,1 0,0").corners() == [point("0,0"), point("1,0"), point("0,1")]
}

test "an outline that has no single inside is refused" {
  expect polygon(each("", "1,1", "0,0 1,1 0,0", "1,1 1,1 1,1")) fails Flaw.too_few_corners
  expect polygon("0,0 2,2 2,0 0,2") fails Flaw.crosses_itself(_, _)

  flat = "0,0 1,1 2,2"
  spike = "0,0 4,0 2,0 2,2"
  pinched = "0,0 4,0 4,4 2,0 0,4"
  figure_of_eight = "0,0 1,1 2,2 2,0 1,1 0,2"
  twice_around = "0,0 1,0 0,1 0,0 1,0 0,1"
  expect polygon(
    each(flat, spike, pinched, figure_of_eight, twice_around)
  ) fails Flaw.touches_itself(_)
}

// The overlap check relies on this, and the code decides it from a single corner.
test "any outline that's accepted has a positive area" (seed: u64) {
  var rng = random.new(seed), accepted = 0
  while accepted < 20 {
    corners = List.filled_by(3 + rng.below(6), _ => point("{rng.below(5)},{rng.below(5)}"))
    edges = (Polygon.new(corners) catch _ { continue }).edges
    expect edges.sum(
      edge => i128(edge.start.x.units) * edge.end.y.units
        - i128(edge.end.x.units) * edge.start.y.units
    ) > 0
    accepted += 1
  }
}
