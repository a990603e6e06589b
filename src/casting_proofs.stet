// Why a cast transect starts near enough to the baseline to have been sent by hand.
part of casting

spec fn is_floor(quotient: Int, amount: Int, divisor: Int) -> Bool {
  quotient * divisor <= amount < quotient * divisor + divisor
}

// Whether this many centimetres is within half of one of that many units.
spec fn is_nearest(centimetres: Int, amount: Integer) -> Bool {
  2 * (centimetres * centimetre.value() - amount.value()).abs() <= centimetre.value()
}

// Whether the step (x, y) goes part of the way along one of (width, height) centimetres, to within
// a unit.
spec fn is_share(width: Int, height: Int, unit: Int, x: Int, y: Int) -> Bool {
  min(width, 0) * unit <= x <= max(width, 0) * unit
    and min(height, 0) * unit <= y <= max(height, 0) * unit
    and (width * y - height * x).abs() <= width.abs() + height.abs()
}

// Whether it's on the segment from a to b, to within a unit.
spec fn Vector.is_between(self, a: Point, b: Point) -> Bool {
  unit = centimetre.value()
  is_share(b.x - a.x, b.y - a.y, unit, @x.value() - a.x * unit, @y.value() - a.y * unit)
}

proof fn share_is_in_line(
  width: Int,
  height: Int,
  unit: Int,
  part: Int,
  whole: Int,
  x: Int,
  y: Int,
) {
  require unit > 0, whole > 0, 0 <= part <= whole
  require is_floor(x, width * unit * part, whole), is_floor(y, height * unit * part, whole)
  claim is_share(width, height, unit, x, y)

  spec lost_x = width * unit * part - x * whole
  spec lost_y = height * unit * part - y * whole

  // It's only out of line by what the two divisions lost.
  prove (width * y - height * x) * whole == height * lost_x - width * lost_y
  cross_is_small(width, height, lost_x, lost_y, whole)
}

proof fn nearest_is_near(place: Vector, point: Point, a: Point, b: Point) {
  require is_nearest(point.x, place.x), is_nearest(point.y, place.y)
  claim if place.is_between(a, b) { point.is_near(a, b) }

  if place.is_between(a, b) {
    spec unit = centimetre.value()
    rounding_stays_near(
      b.x - a.x,
      b.y - a.y,
      unit,
      place.x.value() - a.x * unit,
      place.y.value() - a.y * unit,
      point.x - a.x,
      point.y - a.y,
    )
  }
}

// `nearest_is_near`, measured from a. The place is (x, y) in units, and rounds to (across, up).
proof fn rounding_stays_near(
  width: Int,
  height: Int,
  unit: Int,
  x: Int,
  y: Int,
  across: Int,
  up: Int,
) {
  require unit > 0, is_share(width, height, unit, x, y)
  require (across * unit - x).abs() < unit, (up * unit - y).abs() < unit
  claim (width * up - height * across).abs() <= width.abs() + height.abs()
  claim min(width, 0) <= across <= max(width, 0) and min(height, 0) <= up <= max(height, 0)

  spec moved_x = across * unit - x
  spec moved_y = up * unit - y
  cross_is_small(width, height, moved_x, moved_y, unit - 1)
}

proof fn cross_is_small(width: Int, height: Int, x: Int, y: Int, most: Int) {
  require x.abs() <= most, y.abs() <= most
  claim (height * x - width * y).abs() <= (width.abs() + height.abs()) * most
}
