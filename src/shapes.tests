// Helpers for the tests that need points and polygons.
import ./amounts { Amount }
import ./geometry { Point }
import ./polygons { Polygon }

pub fn amount(text: Str) -> Amount { amounts.parse(text) else panic("{text} isn't an amount") }

// Reads "x,y".
pub fn point(text: Str) -> Point {
  (x, some(y)) = text.cut(',') else panic("{text} isn't a point")
  Point { x: amount(x), y: amount(y) }
}

// Reads "x,y x,y x,y".
pub fn polygon(text: Str) -> Polygon { Polygon.new(text.words().map(word => point(word))) }

// Good is within 20% of the reference, up to 200. Low is below that, and High is above it.
pub const three_zones = `
  {"unit": "mg/dL", "zones": [
    {"name": "Good", "meaning": "Within 20%", "polygons": [[[0, 0], [200, 160], [200, 240]]]},
    {"name": "Low", "polygons": [[[0, 0], [200, 0], [200, 160]]]},
    {"name": "High", "polygons": [[[0, 0], [200, 240], [0, 240]]]}
  ]}
  `

pub const molar_zones = three_zones.replace("mg/dL", "mmol/L")
