// The zones' colors. They get darker as they get redder, so their order shows in gray too.

const ramp: [[Int; 3]; 5] = [
  [226, 245, 228],
  [250, 238, 176],
  [250, 204, 148],
  [240, 160, 132],
  [212, 118, 128],
]

// The least serious zone is green, the most serious is red, and the others are spread between.
pub fn zone_color(severity: Size, zone_count: Size) -> Text {
  require severity < zone_count

  gaps = max(zone_count - 1, 1)
  along = severity * (ramp.size - 1)
  (below, above, part) = (ramp[along / gaps], ramp[along.ceil_div(gaps)], along % gaps)
  var color = "#"
  for channel in 0..3 {
    color.add((below[channel] + (above[channel] - below[channel]) * part / gaps).hex(2))
  }

  color
}

expect zone_color(0, each(1, 2, 9)) == "#e2f5e4"
expect zone_color(1, 9) == "#eef2ca"
expect zone_color(1, 2) == "#d47680" and zone_color(8, 9) == "#d47680"
