// Finds a place for a zone's name inside a polygon. This works in pixels, and decides no results.
import ./svg { Pixel }

// The page is searched in squares of this size.
const cell_size = 5.0

const half_height = 8.0

// The squares that have a dot in them.
pub type Obstacles { cells: Set<(Int, Int)> }

fn cell_of(coordinate: F64) -> Int {
  (coordinate / cell_size).floor().to_int() else panic("it's on the page")
}

pub fn Obstacles.new(dots: [Pixel]) -> Obstacles {
  Obstacles { cells: Set.of(dots.map(dot => (cell_of(dot.x), cell_of(dot.y)))) }
}

fn Obstacles.are_clear_of(self, center: Pixel, half_width: F64) -> Bool {
  for column in cell_of(center.x - half_width) - 1..=cell_of(center.x + half_width) + 1 {
    for row in cell_of(center.y - half_height) - 1..=cell_of(center.y + half_height) + 1 {
      if @cells.has((column, row)) { return false }
    }
  }

  true
}

fn distance_to_edge(at: Pixel, a: Pixel, b: Pixel) -> F64 {
  (dx, dy) = (b.x - a.x, b.y - a.y)
  length_squared = dx * dx + dy * dy
  projection = (at.x - a.x) * dx + (at.y - a.y) * dy
  along = if length_squared > 0.0 { (projection / length_squared).clamp(0.0, 1.0) } else { 0.0 }
  ((a.x + along * dx - at.x).powi(2) + (a.y + along * dy - at.y).powi(2)).sqrt()
}

// How far inside the outline a pixel is. It's 0 for one that's outside.
fn depth(at: Pixel, outline: [Pixel]) -> F64 {
  var nearest = F64.infinity(), is_inside = false
  for index, a in outline {
    b = outline[(index + 1) % outline.size]
    nearest = min(nearest, distance_to_edge(at, a, b))
    if (a.y > at.y) != (b.y > at.y) and at.x < a.x + (b.x - a.x) * (at.y - a.y) / (b.y - a.y) {
      is_inside = not is_inside
    }
  }

  if is_inside { nearest } else { 0.0 }
}

fn cells_spanning(coordinates: [F64]) -> List<F64> {
  cells = coordinates.map(coordinate => cell_of(coordinate))
  (some(first), some(last)) = (cells.min(), cells.max()) else panic("an outline has corners")
  List.filled_by(last - first + 1, at => F64(first + at) * cell_size)
}

// Returns the center of the roomiest place, which is clear of dots if any place is. Returns none if
// the label fits nowhere.
pub fn find_place(outline: [Pixel], width: F64, obstacles: Obstacles) -> Pixel? {
  reach = max(width / 2.0 - half_height, 0.0)
  rows = cells_spanning(outline.map(corner => corner.y))
  var places = List<(Pixel, F64)>()
  for x in cells_spanning(outline.map(corner => corner.x)) {
    for y in rows {
      var room = depth(Pixel { x, y }, outline)
      if room < half_height { continue }
      for end in [x - reach, x + reach] { room = min(room, depth(Pixel { x: end, y }, outline)) }
      if room >= half_height { places.push((Pixel { x, y }, room)) }
    }
  }

  best = try places.max_by(((center, room)) => (obstacles.are_clear_of(center, width / 2.0), room))
  best.0
}
