fn point(x: Coordinate, y: Coordinate) -> Point { Point { x, y } }

const north = Line { start: point(0, 0), end: point(0, 100) }

// Whether `north` first meets the segment exactly this many centimetres from its start.
fn meets_at(a: Point, b: Point, distance: Int) -> Bool {
  north.meet(a, b) is some(at) and at.part * 100 == distance * at.whole
}

test "a segment is met where it crosses, whichever way it's drawn" {
  expect meets_at(point(-10, 20), point(30, 60), 30)
  expect meets_at(point(30, 60), point(-10, 20), 30)
}

test "touching counts, at the ends of either segment" {
  expect meets_at(point(0, 40), point(9, 50), 40)
  expect meets_at(point(-5, 0), point(5, 0), 0)
  expect meets_at(point(-5, 100), point(5, 100), 100)
  expect meets_at(point(0, 7), point(0, 7), 7)
}

test "a segment isn't met where only its extension, or the line's, would cross" {
  expect north.meet(point(1, 40), point(9, 40)) is none
  expect north.meet(point(-5, 101), point(5, 101)) is none
  expect north.meet(point(-5, -1), point(5, -1)) is none
  expect north.meet(point(1, 0), point(1, 100)) is none
}

test "a segment that runs along the line is met where the overlap begins" {
  expect meets_at(point(0, 150), point(0, 60), 60)
  expect meets_at(point(0, -20), point(0, 60), 0)
  expect north.meet(point(0, 101), point(0, 150)) is none
}

test "a miss that floats couldn't see is still a miss" {
  far = max_coordinate
  (a, b) = (point(-far, -far + 1), point(far, far))

  // Here the segment passes a 20-billionth of a centimetre beyond the line's end.
  start = point(far - 1, far - 10_000_000)
  expect Line { start, end: point(far - 1, far - 1) }.meet(a, b) is none
  expect Line { start, end: point(far - 1, far) }.meet(a, b) is not none
}

test "a line has a length, of up to 100 km each way" {
  expect Line.between(point(1, 1), point(1, 1)) is none
  expect Line.between(point(0, 0), point(10_000_000, -10_000_000)) is not none
  expect Line.between(point(0, 0), point(0, -10_000_001)) is none
}

test "a point is near a segment if it's within a centimetre" {
  (a, b) = (point(0, 0), point(100, 0))
  expect point(50, 1).is_near(a, b) and point(101, -1).is_near(a, b)
  expect not point(50, 2).is_near(a, b) and not point(102, 0).is_near(a, b)

  // No whole point lies on this one, apart from its ends.
  slant = point(1000, 333)
  expect point(500, 166).is_near(a, slant) and point(500, 167).is_near(a, slant)
  expect not point(500, 165).is_near(a, slant) and not point(500, 168).is_near(a, slant)
}

// The square is two centimetres wide, so a segment that's in it and meets no side is just its
// centre.
test "a segment is near a point just if it reaches the square around it" {
  centre = point(0, 0)
  corners = [point(-1, -1), point(1, -1), point(1, 1), point(-1, 1), point(-1, -1)]
  sides = List.filled_by(4, i => Line { start: corners[i], end: corners[i + 1] })
  grid = List.filled_by(81, i => point(i % 9 - 4, i / 9 - 4))
  for a in grid {
    for b in grid {
      expect centre.is_near(a, b) == (a == centre or sides.any(side => side.meet(a, b) is not none))
    }
  }
}
