// The algebra behind geometry's claims.
part of geometry

spec fn is_between(n: Int, one: Int, other: Int) -> Bool { one <= n <= other or other <= n <= one }

// If n / whole is the same share of `of` as part is of size, and part is within size, then n is
// within `of`.
proof fn same_share(n: Int, of: Int, part: Int, size: Int, whole: Int) {
  require size != 0, whole > 0, is_between(part, 0, size * whole), n * size == part * of
  claim is_between(n, 0, of * whole)
}

// Along a segment, any linear measure u * x + v * y stays between its values at the two ends.
proof fn measure_is_between(line: Line, at: Fraction, a: Point, b: Point, u: Int, v: Int) {
  require is_on_segment(line, at, a, b)
  claim is_between(
    (u * line.dx() + v * line.dy()) * at.part,
    (u * (a.x - line.start.x) + v * (a.y - line.start.y)) * at.whole,
    (u * (b.x - line.start.x) + v * (b.y - line.start.y)) * at.whole,
  )

  x = line.dx() * at.part - (a.x - line.start.x) * at.whole
  y = line.dy() * at.part - (a.y - line.start.y) * at.whole
  width = b.x - a.x
  height = b.y - a.y
  prove width * y == height * x
  prove is_between(x, 0, width * at.whole) and is_between(y, 0, height * at.whole)
  if width != 0 {
    same_share(u * x + v * y, u * width + v * height, x, width, at.whole)
  } else if height != 0 {
    same_share(u * x + v * y, u * width + v * height, y, height, at.whole)
  } else {
    prove x == 0 and y == 0
  }

  prove is_between(u * x + v * y, 0, (u * width + v * height) * at.whole)
}

// A segment that meets a line doesn't have both ends on one side of it.
proof fn ends_straddle(line: Line, at: Fraction, a: Point, b: Point) {
  claim if is_on_segment(line, at, a, b) { is_between(0, line.side_of(a), line.side_of(b)) }

  if is_on_segment(line, at, a, b) { measure_is_between(line, at, a, b, -line.dy(), line.dx()) }
}

spec fn crossing_part(line: Line, a: Point, b: Point) -> Int {
  (a.x - line.start.x) * (b.y - a.y) - (a.y - line.start.y) * (b.x - a.x)
}

// A point that's `part / at.whole` of the way from a to b is on their segment.
proof fn share_is_on_segment(line: Line, at: Fraction, a: Point, b: Point, part: Int) {
  require 0 <= part <= at.whole
  require line.dx() * at.part - (a.x - line.start.x) * at.whole == (b.x - a.x) * part
  require line.dy() * at.part - (a.y - line.start.y) * at.whole == (b.y - a.y) * part
  claim is_on_segment(line, at, a, b)
}

proof fn crossing_is_on_segment(line: Line, at: Fraction, a: Point, b: Point) {
  require line.side_of(a) <= 0 <= line.side_of(b)
  require at.part == crossing_part(line, a, b), at.whole == line.side_of(b) - line.side_of(a)
  claim is_on_segment(line, at, a, b)

  share_is_on_segment(line, at, a, b, -line.side_of(a))
}

// Wherever a segment meets a line, that's no nearer than its near end, and no further than its far
// one.
proof fn meeting_is_between_ends(line: Line, at: Fraction, a: Point, b: Point) {
  spec near = min(line.progress_of(a), line.progress_of(b))
  spec whole = line.progress_of(line.end)
  claim if is_on_segment(line, at, a, b) {
    max(line.progress_of(a), line.progress_of(b)) >= 0
      and near <= whole
      and max(near, 0) * at.whole <= at.part * whole
  }

  if is_on_segment(line, at, a, b) {
    measure_is_between(line, at, a, b, line.dx(), line.dy())
    within_range(at.part, at.whole, whole, line.progress_of(a), line.progress_of(b))
  }
}

proof fn within_range(part: Int, whole: Int, size: Int, one: Int, other: Int) {
  require 0 <= part <= whole,
    whole > 0,
    size > 0,
    is_between(size * part, one * whole, other * whole)
  claim max(one, other) >= 0 and min(one, other) <= size
  claim max(min(one, other), 0) * whole <= part * size
}

// A point that's in line is where its progress says.
proof fn in_line_at_progress(line: Line, point: Point) {
  require line.side_of(point) == 0
  claim (point.x - line.start.x) * line.progress_of(line.end) == line.dx() * line.progress_of(point)
  claim (point.y - line.start.y) * line.progress_of(line.end) == line.dy() * line.progress_of(point)
}

proof fn scaled_is_between(size: Int, n: Int, limit: Int) {
  require is_between(n, 0, limit)
  claim is_between(size * n, 0, size * limit)
}

proof fn overlap_is_on_segment(line: Line, at: Fraction, a: Point, b: Point) {
  require line.side_of(a) == 0, line.side_of(b) == 0, at.whole == line.progress_of(line.end)
  require is_between(at.part, line.progress_of(a), line.progress_of(b))
  claim is_on_segment(line, at, a, b)

  in_line_at_progress(line, a)
  x = line.dx() * at.part - (a.x - line.start.x) * at.whole
  y = line.dy() * at.part - (a.y - line.start.y) * at.whole
  gone = at.part - line.progress_of(a)
  prove x == line.dx() * gone and y == line.dy() * gone
  stretch = line.progress_of(b) - line.progress_of(a)
  prove (b.x - a.x) * at.whole == line.dx() * stretch
    and (b.y - a.y) * at.whole == line.dy() * stretch
  scaled_is_between(line.dx(), gone, stretch)
  scaled_is_between(line.dy(), gone, stretch)
  offset_is_on_segment(line, at, a, b, x, y)
}

// `is_on_segment`, in terms of the point's offset (x, y) from a.
proof fn offset_is_on_segment(line: Line, at: Fraction, a: Point, b: Point, x: Int, y: Int) {
  require x == line.dx() * at.part - (a.x - line.start.x) * at.whole
  require y == line.dy() * at.part - (a.y - line.start.y) * at.whole
  require (b.x - a.x) * y == (b.y - a.y) * x
  require is_between(x, 0, (b.x - a.x) * at.whole), is_between(y, 0, (b.y - a.y) * at.whole)
  claim is_on_segment(line, at, a, b)
}

proof fn is_in_range(bounds: Bounds, origin: Point, u: Reach, v: Reach, point: Point) {
  require bounds.has(point)

  spec range = bounds.range_of(origin, u, v)
  claim range.0 <= u * (point.x - origin.x) + v * (point.y - origin.y) <= range.1
}

proof fn is_in_ranges(line: Line, bounds: Bounds, point: Point) {
  require bounds.has(point)

  spec sides = bounds.range_of(line.start, -line.dy(), line.dx())
  spec progress = bounds.range_of(line.start, line.dx(), line.dy())
  claim sides.0 <= line.side_of(point) <= sides.1
  claim progress.0 <= line.progress_of(point) <= progress.1

  is_in_range(bounds, line.start, -line.dy(), line.dx(), point)
  is_in_range(bounds, line.start, line.dx(), line.dy(), point)
}

spec fn is_multiple(a: Fraction, root: Fraction, times: Int) -> Bool {
  times > 0 and a.part == root.part * times and a.whole == root.whole * times
}

proof fn multiple_divides(n: Int, factor: Int, times: Int) {
  require n == factor * times, factor >= 0, times > 0
  claim n % times == 0
}

proof fn factors_multiply(a: Fraction, root: Fraction, times: Int, d: Int) {
  require is_multiple(a, root, times)
  claim if d > 1 and root.part % d == 0 and root.whole % d == 0 {
    a.part % (times * d) == 0 and a.whole % (times * d) == 0 and times % (times * d) != 0
  }
}

spec data Root { at: Fraction, of_a: Int, of_b: Int }

// Euclid's algorithm. Two ways of writing one place are both multiples of a third.
spec fn common_root(a: Fraction, b: Fraction) -> Root {
  require is_same_place(a, b)
  claim is_multiple(a, result.at, result.of_a) and is_multiple(b, result.at, result.of_b)
  decreases a.whole + b.whole

  if a.whole == b.whole { return Root { at: a, of_a: 1, of_b: 1 } }
  if a.whole > b.whole {
    root = common_root(Fraction { part: a.part - b.part, whole: a.whole - b.whole }, b)
    Root { ..root, of_a: root.of_a + root.of_b }
  } else {
    root = common_root(a, Fraction { part: b.part - a.part, whole: b.whole - a.whole })
    Root { ..root, of_b: root.of_a + root.of_b }
  }
}

pub proof fn lowest_terms_are_unique(a: Fraction, b: Fraction) {
  claim if is_same_place(a, b) and a.is_in_lowest_terms() and b.is_in_lowest_terms() { a == b }

  if is_same_place(a, b) {
    spec found = common_root(a, b)
    multiple_divides(a.part, found.at.part, found.of_a)
    multiple_divides(b.part, found.at.part, found.of_b)
  }
}
