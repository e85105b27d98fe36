// Writes a count of pairs as a percentage of their total.

// Only all of the pairs show as 100%, and only none of them as 0%.
pub fn text(count: Int, total: Int) -> Text {
  if total == 0 { return "–" }
  tenths = (2000 * count + total) / (2 * total)
  if tenths == 0 and count > 0 { return "<0.1%" }
  if tenths == 1000 and count < total { return ">99.9%" }
  "{tenths / 10}.{tenths % 10}%"
}

test "rounding never hides a pair" {
  expect text(1, 5_000) == "<0.1%" and text(4_999, 5_000) == ">99.9%"
  expect text(0, 5_000) == "0.0%" and text(5_000, 5_000) == "100.0%"
  expect text(1, 1_000) == "0.1%" and text(999, 1_000) == "99.9%"
  expect text(1, 16) == "6.3%" and text(0, 0) == "–"
}
