// Plane geometry in whole centimetres. Whether and where two segments meet is decided by exact
// integer cross products.
part geometry_proofs

import csv
import json { Json }

// 100,000 km, which is more than any map projection needs.
const max_coordinate = 10_000_000_000

pub type Coordinate = Int where -max_coordinate <= it <= max_coordinate
pub data Point is Json { x: Coordinate, y: Coordinate }
pub Point is csv.Csv

// 100 km. With this limit, every cross product fits in an Int or an i128.
const max_reach = 10_000_000

type Reach = Int where -max_reach <= it <= max_reach

// Where a transect lies. It starts at the baseline, and runs out to sea.
pub data Line { start: Point, end: Point }
  where start != end
    and -max_reach <= end.x - start.x <= max_reach
    and -max_reach <= end.y - start.y <= max_reach

// Returns none if the points are the same, or are over 100 km apart in x or in y.
pub fn Line.between(start: Point, end: Point) -> Line? {
  if start == end { return none }
  if (end.x - start.x).abs() > max_reach or (end.y - start.y).abs() > max_reach { return none }
  Line { start, end }
}

fn Line.dx(self) -> Reach { @end.x - @start.x }
fn Line.dy(self) -> Reach { @end.y - @start.y }

pub fn Line.length(self) -> F64 {
  claim 0.0 <= result <= 15_000_000.0

  F64(@progress_of(@end)).sqrt()
}

// Positive if the point is to the left of the line, negative if it's to the right, and else 0.
fn Line.side_of(self, point: Point) -> Int {
  @dx() * (point.y - @start.y) - @dy() * (point.x - @start.x)
}

// How far along the line the point is, from 0 level with its start to `progress_of(end)`.
fn Line.progress_of(self, point: Point) -> Int {
  @dx() * (point.x - @start.x) + @dy() * (point.y - @start.y)
}

// An exact place on a line: `part / whole` of the way from its start to its end. It isn't in lowest
// terms, so `==` can tell two ways of reaching one place apart. Compare places with `is_at`.
pub data Fraction { part: Int, whole: Int } where 0 <= part <= whole and whole > 0

pub fn Fraction.is_at(self, other: Fraction) -> Bool {
  i128(@part) * other.whole == i128(other.part) * @whole
}

pub fn Fraction.is_before(self, other: Fraction) -> Bool {
  i128(@part) * other.whole < i128(other.part) * @whole
}

pub spec fn Fraction.is_in_lowest_terms(self) -> Bool {
  every d: Int {
    if d > 1 { @part % d != 0 or @whole % d != 0 }
  }
}

pub fn Fraction.in_lowest_terms(self) -> Fraction {
  claim is_same_place(result, self) and result.is_in_lowest_terms()

  divisor = @part.gcd(@whole)
  lowest = Fraction { part: @part / divisor, whole: @whole / divisor }
  prove every d: Int {
    if d > 1 { lowest.part % d != 0 or lowest.whole % d != 0 }
  } by {
    factors_multiply(self, lowest, divisor, d)
  }

  lowest
}

pub fn Fraction.to_float(self) -> F64 {
  claim 0.0 <= result <= 1.001

  F64(@part) / F64(@whole)
}

// The x and y of a place on the line, to show to a reader.
pub fn Line.position(self, at: Fraction) -> (F64, F64) {
  (F64(@start.x) + F64(@dx()) * at.to_float(), F64(@start.y) + F64(@dy()) * at.to_float())
}

// Whether `found` is a place, and is at or before `other`.
pub spec fn is_no_later(found: Fraction?, other: Fraction) -> Bool {
  found is some(at) and at.part * other.whole <= other.part * at.whole
}

pub spec fn is_same_place(a: Fraction, b: Fraction) -> Bool {
  is_no_later(a, b) and is_no_later(b, a)
}

// Returns whichever place is nearer the line's start.
pub fn earlier(one: Fraction?, other: Fraction?) -> Fraction? {
  claim result == one or result == other
  claim every at: Fraction {
    if is_no_later(one, at) or is_no_later(other, at) { is_no_later(result, at) }
  }

  b = other else return one
  a = one else return other
  if b.is_before(a) { b } else { a }
}

// Whether the line's point at this fraction lies on the segment from a to b: it's in line with
// them, and between them. Everything is multiplied by `at.whole`, so that it stays whole.
pub spec fn is_on_segment(line: Line, at: Fraction, a: Point, b: Point) -> Bool {
  x = line.start.x * at.whole + (line.end.x - line.start.x) * at.part
  y = line.start.y * at.whole + (line.end.y - line.start.y) * at.part
  (b.x - a.x) * (y - a.y * at.whole) == (b.y - a.y) * (x - a.x * at.whole)
    and min(a.x, b.x) * at.whole <= x <= max(a.x, b.x) * at.whole
    and min(a.y, b.y) * at.whole <= y <= max(a.y, b.y) * at.whole
}

// Whether `found` is the first place where the line meets the segment, or none if they don't meet.
pub spec fn is_first_meeting(line: Line, found: Fraction?, a: Point, b: Point) -> Bool {
  (if found is some(at) { is_on_segment(line, at, a, b) }) and every other: Fraction {
    if is_on_segment(line, other, a, b) { is_no_later(found, other) }
  }
}

// Returns the first place where the line meets the segment from a to b. Touching counts.
pub fn Line.meet(self, a: Point, b: Point) -> Fraction? {
  claim is_first_meeting(self, result, a, b)

  side_a = @side_of(a)
  side_b = @side_of(b)
  if (side_a > 0 and side_b > 0) or (side_a < 0 and side_b < 0) {
    prove every at: Fraction { not is_on_segment(self, at, a, b) } by {
      ends_straddle(self, at, a, b)
    }

    return none
  }

  if side_a == side_b { return @overlap(a, b) }
  if side_a < side_b { @cross(a, b) } else { @cross(b, a) }
}

// `meet`, for a segment that passes from the line's right to its left.
fn Line.cross(self, right: Point, left: Point) -> Fraction? {
  proved require @side_of(right) <= 0 <= @side_of(left) and @side_of(right) < @side_of(left)
  claim is_first_meeting(self, result, right, left)

  whole = @side_of(left) - @side_of(right)
  part =
    i128(right.x - @start.x) * (left.y - right.y) - i128(right.y - @start.y) * (left.x - right.x)

  if part < 0 or part > whole { return none }
  found = Fraction { part: Int(part), whole }
  proof crossing_is_on_segment(self, found, right, left)
  found
}

// `meet`, for a segment that's in line with this one.
fn Line.overlap(self, a: Point, b: Point) -> Fraction? {
  proved require @side_of(a) == 0 and @side_of(b) == 0
  claim is_first_meeting(self, result, a, b)

  whole = @progress_of(@end)
  near = min(@progress_of(a), @progress_of(b))
  far = max(@progress_of(a), @progress_of(b))
  prove every at: Fraction {
    if is_on_segment(self, at, a, b) {
      far >= 0 and near <= whole and max(near, 0) * at.whole <= at.part * whole
    }
  } by {
    meeting_is_between_ends(self, at, a, b)
  }

  if far < 0 or near > whole { return none }
  found = Fraction { part: max(near, 0), whole }
  proof overlap_is_on_segment(self, found, a, b)
  found
}

// Whether some point of the segment from a to b is within a centimetre of this one in x and in y.
pub fn Point.is_near(self, a: Point, b: Point) -> Bool {
  (width, height) = (b.x - a.x, b.y - a.y)
  side = i128(width) * (@y - a.y) - i128(height) * (@x - a.x)
  slack = width.abs() + height.abs()
  -slack <= side <= slack
    and min(a.x, b.x) - 1 <= @x <= max(a.x, b.x) + 1
    and min(a.y, b.y) - 1 <= @y <= max(a.y, b.y) + 1
}

// Whether it's near one of the segments that join these points.
pub spec fn Point.is_along(self, points: [Point]) -> Bool {
  any i in 1..points.size { @is_near(points[i - 1], points[i]) }
}

// A rectangle whose sides run along the axes.
pub data Bounds { low: Point, high: Point }

pub spec fn Bounds.has(self, point: Point) -> Bool {
  @low.x <= point.x <= @high.x and @low.y <= point.y <= @high.y
}

pub fn Bounds.around(points: [Point]) -> Bounds {
  require points.size > 0
  claim every point in points { result.has(point) }

  var low = points[0], high = points[0]
  for point in points {
    low = Point { x: min(low.x, point.x), y: min(low.y, point.y) }
    high = Point { x: max(high.x, point.x), y: max(high.y, point.y) }
  }

  Bounds { low, high }
}

// The least and the most that u * x + v * y can be in the bounds, with x and y taken from `origin`.
fn Bounds.range_of(self, origin: Point, u: Reach, v: Reach) -> (Int, Int) {
  (x1, x2) = (u * (@low.x - origin.x), u * (@high.x - origin.x))
  (y1, y2) = (v * (@low.y - origin.y), v * (@high.y - origin.y))
  (min(x1, x2) + min(y1, y2), max(x1, x2) + max(y1, y2))
}

// Returns a place before which the line meets nothing in the bounds. It's none if they're wholly to
// one side of the line, before its start or beyond its end.
pub fn Line.approach(self, bounds: Bounds) -> Fraction? {
  (rightmost, leftmost) = bounds.range_of(@start, -@dy(), @dx())
  if rightmost > 0 or leftmost < 0 { return none }

  (nearest, furthest) = bounds.range_of(@start, @dx(), @dy())
  whole = @progress_of(@end)
  if furthest < 0 or nearest > whole { return none }
  Fraction { part: max(nearest, 0), whole }
}

// A line meets a segment inside the bounds only at or after its approach to them.
pub proof fn approach_comes_first(line: Line, bounds: Bounds, at: Fraction, a: Point, b: Point) {
  require bounds.has(a), bounds.has(b)
  claim if is_on_segment(line, at, a, b) { is_no_later(line.approach(bounds), at) }

  is_in_ranges(line, bounds, a)
  is_in_ranges(line, bounds, b)
  ends_straddle(line, at, a, b)
  meeting_is_between_ends(line, at, a, b)
}
