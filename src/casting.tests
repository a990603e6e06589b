fn path(points: [(Coordinate, Coordinate)]) -> Path {
  Path.new(points.map(((x, y)) => Point { x, y }))
}

fn settings(
  spacing_cm: Length,
  length_cm: Length,
  side: Side,
  smoothing_cm: Length? = none,
) -> Settings {
  Settings { spacing_cm, length_cm, side, smoothing_cm: smoothing_cm else spacing_cm }
}

fn Path.shown_at(self, along_cm: Int, cast: Settings) -> Text {
  line = @line_at(along_cm, cast) else return "none"
  "{line.start.x},{line.start.y} to {line.end.x},{line.end.y}"
}

fn Path.shown(self, cast: Settings) -> List<Text> {
  List.filled_by(@transect_count(cast.spacing_cm), i => @shown_at(i * cast.spacing_cm, cast))
}

test "transects follow a corner, and turn sooner with more smoothing" {
  corner = path([(0, 0), (3000, 0), (3000, 0), (3000, 4000)])
  expect corner.shown(settings(1500, 1000, :right)) == [
    "0,0 to 0,-1000",
    "1500,0 to 1500,-1000",
    "3000,0 to 3707,-707",
    "3000,1500 to 4000,1500",
    "3000,3000 to 4000,3000",
  ]

  expect corner.shown(settings(1500, 1000, :right, 6000)) == [
    "0,0 to 0,-1000",
    "1500,0 to 1947,-894",
    "3000,0 to 3707,-707",
    "3000,1500 to 3936,1149",
    "3000,3000 to 4000,3000",
  ]
}

test "a transect's ends are rounded last" {
  expect path([(0, 0), (1000, 2000)]).shown(settings(1000, 500, :left))
    == ["0,0 to -447,224", "447,894 to 0,1118", "894,1789 to 447,2012"]
}

const far = 10_000_000_000

test "there's a transect at the baseline's very end, but none just beyond it" {
  expect path([(0, 0), (30, 40), (0, 80)]).transect_count(50) == 3
  expect path([(0, 0), (99, 0)]).transect_count(50) == 2
  expect path([(-far, -far), (far, far), (-far, -far)]).transect_count(10) == 5_656_854_250

  // The square of this one's length is 1 less than the square of 5,000,000,001.
  expect path([(0, 0), (9, 0), (5_000_000_009, 100_000)]).transect_count(10) == 500_000_001
}

test "there's no transect where its two baseline points are under a centimetre apart" {
  expect path([(5, 5), (5, 5)]).shown(settings(10, 10, :left)) == ["none"]
  expect path([(0, 0), (1000, 0), (0, 0)]).shown(settings(500, 500, :left))
    == ["0,0 to 0,500", "500,0 to 500,500", "none", "500,0 to 500,-500", "0,0 to 0,-500"]

  // Out and back, in several directions. The second point is 1 cm from the first, and then 0.5 cm.
  (x, y) = each((500, 0), (300, 400), (-300, 400), (140, -480), (-176, -468))
  hairpin = path([(0, 0), (x, y), (0, 0)])
  expect hairpin.shown_at(0, settings(10, 500, :left, 1998)) == "0,0 to {-y},{x}"
  expect hairpin.shown_at(0, settings(10, 500, :left, 1999)) == "none"
}

test "a transect may end at the edge of the coordinates' range, but not beyond it" {
  edge = path([(0, far - 1000), (10, far - 1000)])
  expect edge.shown_at(0, settings(10, 1000, :left)) == "0,{far - 1000} to 0,{far}"
  expect edge.shown_at(0, settings(10, 1001, :left)) == "none"
}

// The end was worked out to 60 digits. Floats miss it by centimetres.
test "a long transect is aimed exactly, at a small corner 400,000 km along a baseline" {
  at = far - 10_000_000
  lead: List<(Coordinate, Coordinate)> = [(at - 2, at), (-at, at), (at - 2, at), (at, at)]
  distant = path(lead + [(at + 3, at + 3), (at + 3, at + 100)])
  expect distant.shown_at(4 * at + 1, settings(10, 10_000_000, :left, 10))
    == "{at + 2},{at + 2} to {at - 8_038_670},{at + 5_948_089}"
}

type Nearby = Int where -40 <= it <= 40
type Corners = List<(Nearby, Nearby)> where 2 <= it.size <= 6
type Short = Int where 10 <= it <= 120

// Walks this far along the corners, in floats. Returns the place, and how far is left.
fn walked(corners: Corners, distance: F64) -> (F64, F64, F64) {
  var left = max(distance, 0.0), x = F64(corners[0].0), y = F64(corners[0].1)
  for (to_x, to_y) in corners {
    (dx, dy) = (F64(to_x) - x, F64(to_y) - y)
    length = (dx * dx + dy * dy).sqrt()
    if left < length { return (x + dx * left / length, y + dy * left / length, 0.0) }
    left -= length
    x = F64(to_x)
    y = F64(to_y)
  }

  (x, y, left)
}

fn is_rounded(point: Point, x: F64, y: F64) -> Bool {
  (F64(point.x) - x).abs() <= 0.500_001 and (F64(point.y) - y).abs() <= 0.500_001
}

test "transects lie where a plain walk puts them" (
  corners: Corners,
  spacing: Short,
  smoothing: Short,
  length: Length,
  side: Side,
) {
  baseline = path(corners.map(((x, y)) => (x, y)))
  count = baseline.transect_count(spacing)
  expect walked(corners, F64((count - 1) * spacing)).2 == 0.0
  expect walked(corners, F64(count * spacing)).2 > 0.0

  for i in 0..count {
    along = F64(i * spacing)
    (x, y, _) = walked(corners, along)
    (x1, y1, _) = walked(corners, along - F64(smoothing) / 2.0)
    (x2, y2, _) = walked(corners, along + F64(smoothing) / 2.0)
    apart = ((x2 - x1).powi(2) + (y2 - y1).powi(2)).sqrt()
    found = baseline.line_at(i * spacing, settings(spacing, length, side, smoothing))
    expect (found is none) == (apart < 0.999_999_999)

    line = found else continue
    reach = F64(if side == :left { length } else { -length }) / apart
    expect is_rounded(line.start, x, y)
    expect is_rounded(line.end, x - (y2 - y1) * reach, y + (x2 - x1) * reach)
  }
}
