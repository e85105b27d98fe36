// Helpers for the tests that need points, polygons or zones.
import ./amounts { Amount }
import ./geometry { Point }
import ./polygons { Polygon }
import ./units

pub fn amount(text: Str) -> Amount { amounts.parse(text) else panic("{text} isn't an amount") }

// Reads "x,y".
pub fn point(text: Str) -> Point {
  (x, some(y)) = text.cut(',') else panic("{text} isn't a point")
  Point { x: units.scaled(amount(x), 1), y: units.scaled(amount(y), 1) }
}

// Reads "x,y x,y x,y".
pub fn polygon(text: Str) -> Polygon { Polygon.new(text.words().map(word => point(word))) }

// Good is within 20% of the reference, up to 200. Low is below that, and High is above it.
pub const three_zones = `
  {"unit": "mg/dL", "zones": [
    {"name": "Good", "meaning": "Within 20%", "polygons": [[[0, 0], [200, 160], [200, 240]]]},
    {"name": "Low", "polygons": [[[0, 0], [200, 0], [200, 160]]]},
    {"name": "High", "polygons": [[[0, 0], [200, 240], [0, 240]]]}
  ]}
  `

pub const molar_zones = three_zones.replace("mg/dL", "mmol/L")

// A is within 20% of the reference, up to 600, and B is to each side of it.
pub const two_zones = `
  {"unit": "mg/dL", "zones": [
    {"name": "A", "polygons": [[[0, 0], [600, 480], [600, 720]]]},
    {"name": "B", "polygons": [[[0, 0], [600, 0], [600, 480]], [[0, 0], [600, 720], [0, 720]]]}
  ]}
  `

// The same zones, up to 30 mmol/L.
pub const two_molar_zones = two_zones
  .replace("mg/dL", "mmol/L")
  .replace("600", "30")
  .replace("480", "24")
  .replace("720", "36")

// A is within 20% of the reference, B is within 50%, and C is the rest, up to (600, 900).
pub const graded_zones = `
  {"unit": "mg/dL", "zones": [
    {"name": "A", "polygons": [[[0, 0], [600, 480], [600, 720]]]},
    {"name": "B", "polygons": [[[0, 0], [600, 300], [600, 480]], [[0, 0], [600, 720], [600, 900]]]},
    {"name": "C", "polygons": [[[0, 0], [600, 0], [600, 300]], [[0, 0], [600, 900], [0, 900]]]}
  ]}
  `
