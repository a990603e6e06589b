// Works out where a cast's transects lie along a baseline.
//
// A transect can be ten million times as long as the stretch of baseline that aims it, so a float's
// error far along a baseline could move its end by centimetres. This counts in tiny whole units
// instead, and no coordinate is out by 10^-20 cm before it's rounded.
part casting_proofs

import big { Integer }
import json { Json }
import ./geometry { Coordinate, Line, Point }

// In centimetres, up to 100 km.
pub type Length = Int where 10 <= it <= 10_000_000

// As you walk the baseline from its first point, with x east and y north.
pub type Side = left | right
pub Side is Json

pub data Settings { spacing_cm: Length, length_cm: Length, side: Side, smoothing_cm: Length }

// How many units make a centimetre: 2^128.
const centimetre = Integer.from_int(1).shl(128)
const half_centimetre = centimetre.shr(1)

// A line's two baseline points have to be a centimetre apart. This allows for the units that are
// lost in placing them, so that exactly a centimetre is enough on a slant too.
const min_chord = centimetre.sub_int(1 << 20)

fn units(centimetres: Int) -> Integer { centimetre.mul_int(centimetres) }

fn divided(amount: Integer, divisor: Integer) -> Integer {
  claim if divisor.value() > 0 { is_floor(result.value(), amount.value(), divisor.value()) }

  (amount.div_rem_floor(divisor) else panic("nothing is divided by a length of 0")).quotient
}

// A half always goes up. If the two ends of a 100 km line could go different ways, it would be too
// long for a transect.
fn rounded(amount: Integer) -> Coordinate? {
  claim if result is some(it) { is_nearest(it, amount) }

  Coordinate.of(try divided(amount.add(half_centimetre), centimetre).to_int())
}

// A place or a step, in units.
data Vector { x: Integer, y: Integer }

fn Vector.of(point: Point) -> Vector { Vector { x: units(point.x), y: units(point.y) } }

fn Vector.plus(self, other: Vector) -> Vector { Vector { x: @x.add(other.x), y: @y.add(other.y) } }

fn Vector.minus(self, other: Vector) -> Vector { Vector { x: @x.sub(other.x), y: @y.sub(other.y) } }

fn Vector.length(self) -> Integer { @x.mul(@x).add(@y.mul(@y)).magnitude.sqrt().to_integer() }

fn Vector.scaled(self, part: Integer, whole: Integer) -> Vector {
  Vector { x: divided(@x.mul(part), whole), y: divided(@y.mul(part), whole) }
}

fn Vector.turned(self, side: Side) -> Vector {
  match side {
    :left => Vector { x: @y.neg(), y: @x }
    :right => Vector { x: @y, y: @x.neg() }
  }
}

// Returns none if it's outside the coordinates' range.
fn Vector.nearest_point(self) -> Point? {
  claim if result is some(point) {
    every a: Point {
      every b: Point {
        if @is_between(a, b) { point.is_near(a, b) }
      }
    }
  }

  point = Point { x: try rounded(@x), y: try rounded(@y) }
  prove every a: Point {
    every b: Point {
      if @is_between(a, b) { point.is_near(a, b) }
    }
  } by {
    nearest_is_near(self, point, a, b)
  }

  point
}

// A baseline that has been measured. `distances` has how far along it each point is, in units.
pub type Path { pub readonly points: List<Point>, distances: List<Integer> }
  claim @points.size >= 2 and @distances.size == @points.size
  claim every distance in @distances { distance.value() >= 0 }

pub fn Path.new(take points: List<Point>) -> Path {
  require points.size >= 2
  claim result.points == old points

  var distances: List<Integer> = [units(0)]
  for i in 1..points.size {
    step = Vector.of(points[i]).minus(Vector.of(points[i - 1]))
    distances.push(distances[i - 1].add(step.length()))
  }

  Path { points, distances }
}

// How many transects start on it at this spacing, counting one at its very end.
pub fn Path.transect_count(self, spacing_cm: Length) -> Int {
  claim result >= 1

  spacings = divided(@distances[@distances.size - 1], units(spacing_cm))
  (spacings.to_int() else panic("a baseline's length fits in an Int")) + 1
}

// The place that's this many units along the path, stopping at its ends.
fn Path.place_at(self, distance: Integer) -> Vector {
  claim any i in 1..@points.size { result.is_between(@points[i - 1], @points[i]) }

  next = @distances.partition_point(it => it.compare(distance) <= 0)
  if next == 0 { return between(@points[0], @points[1], units(0), centimetre) }
  if next == @points.size {
    return between(@points[next - 2], @points[next - 1], centimetre, centimetre)
  }

  reached = @distances[next - 1]
  between(@points[next - 1], @points[next], distance.sub(reached), @distances[next].sub(reached))
}

// The place that's `part / whole` of the way from a to b.
fn between(a: Point, b: Point, part: Integer, whole: Integer) -> Vector {
  proved require 0 <= part.value() <= whole.value() and whole.value() > 0
  claim result.is_between(a, b)

  step = Vector.of(b).minus(Vector.of(a)).scaled(part, whole)
  proof share_is_in_line(
    b.x - a.x,
    b.y - a.y,
    centimetre.value(),
    part.value(),
    whole.value(),
    step.x.value(),
    step.y.value(),
  )
  Vector.of(a).plus(step)
}

// The transect that starts this far along. Returns none if its two baseline points are under a
// centimetre apart, or its end is outside the coordinates' range.
pub fn Path.line_at(self, along_cm: Int, settings: Settings) -> Line? {
  claim if result is some(line) { line.start.is_along(@points) }

  along = units(along_cm)
  half = half_centimetre.mul_int(settings.smoothing_cm)
  chord = @place_at(along.add(half)).minus(@place_at(along.sub(half)))
  chord_length = chord.length()
  if chord_length.compare(min_chord) < 0 { return none }

  start = @place_at(along)
  end = start.plus(chord.turned(settings.side).scaled(units(settings.length_cm), chord_length))
  Line {
    start: start.nearest_point() else panic("the start is between two points that are in range"),
    end: try end.nearest_point(),
  }
}
