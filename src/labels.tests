fn outline_of(corners: [(F64, F64)]) -> List<Pixel> { corners.map(((x, y)) => Pixel { x, y }) }

fn square() -> List<Pixel> {
  outline_of([(0.0, 0.0), (100.0, 0.0), (100.0, 100.0), (0.0, 100.0)])
}

test "a label goes in the middle, unless a dot is there" {
  middle = Pixel { x: 50.0, y: 50.0 }
  expect find_place(square(), 12.0, Obstacles.new([])) == middle
  expect find_place(square(), 12.0, Obstacles.new([middle])) is some(moved)
    and max((moved.x - 50.0).abs(), (moved.y - 50.0).abs()) >= 10.0
}

test "a label stays inside a concave outline" {
  bent =
    outline_of([(0.0, 0.0), (200.0, 0.0), (200.0, 30.0), (30.0, 30.0), (30.0, 200.0), (0.0, 200.0)])
  expect find_place(bent, 80.0, Obstacles.new([])) is some(place) and place.y == 15.0
}

test "a label that doesn't fit is left out" {
  expect find_place(square(), 120.0, Obstacles.new([])) is none
}
