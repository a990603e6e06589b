// A plain model of a coast, which shares no code with the server. It's drawn on a small grid, so
// shores often touch a transect at a corner, run along it, or share a date.

// The side of a grid square, in centimetres.
pub const square = 600

pub type Slot = Int where 0 <= it <= 2
pub type Doubt = Int where 1 <= it <= 3
type Across = Int where 0 <= it <= 4
type Offshore = Int where 0 <= it <= 9
type Corner = (Across, Offshore)
type Corners = List<Corner> where 2 <= it.size <= 7

// A transect, from the baseline along y = 0. It may slant, or even lie along the baseline.
pub data Transect { from_x: Across, to: Corner }

type Spacing = Int where 1 <= it <= 5
type Length = Int where 1 <= it <= 9

// A cast to the left of a baseline that's four squares long.
pub data Cast { spacing: Spacing, length: Length }

// Returns its transects with their names.
pub fn Cast.transects(self, name: Str) -> List<(Text, Transect)> {
  var made = List<(Text, Transect)>()
  for x in 0..=4 by @spacing {
    made.push(("{name}-0000{made.size + 1}", Transect { from_x: x, to: (x, @length) }))
  }

  made
}

pub data Shore { period: Slot, doubt: Doubt, path: Corners }

// How many segments a file has from each corner to the next. At its finest, even one such stretch
// fills several of the runs that the server's search skips.
pub table Detail | steps: Int {
  plain          | 1
  halved         | 2
  fine           | 150
  finest         | 600
}

// The same shore can be written in many ways, and none of them changes a crossing.
pub data Drawing { detail: Detail, is_reversed: Bool }

pub const plainly = Drawing { detail: :plain, is_reversed: false }

pub fn Shore.file(self, drawing: Drawing) -> Text {
  steps = drawing.detail.steps
  var rows: List<Text> = ["{@path[0].0 * square},{@path[0].1 * square}\n"]
  for i in 1..@path.size {
    ((x1, y1), (x2, y2)) = (@path[i - 1], @path[i])
    for step in 1..=steps {
      gone = step * square / steps
      rows.push("{x1 * square + (x2 - x1) * gone},{y1 * square + (y2 - y1) * gone}\n")
    }
  }

  if drawing.is_reversed { rows.reverse() }
  "x,y\n" + rows.join("")
}

// Periods are four years apart, which is a whole number of average years.
pub fn date_of(period: Slot) -> Text { "{2000 + 4 * period}-01-01" }

// An end of a span, on or beside the date of a period.
pub type Day = before(Slot) | on(Slot) | after(Slot)

fn Day.text(self) -> Text {
  match self {
    :before(period) => "{1999 + 4 * period}-12-31"
    :on(period) => date_of(period)
    :after(period) => "{2000 + 4 * period}-01-02"
  }
}

// A span of dates. Its ends are put in order, so every one is valid.
pub type Window = from(Day) | to(Day) | between(Day, Day)

fn Window.ends(self) -> (Text?, Text?) {
  match self {
    :from(day) => (day.text(), none)
    :to(day) => (none, day.text())
    :between(one, other) => {
      days = [one.text(), other.text()].sorted()
      (days[0], days[1])
    }
  }
}

pub fn Window.query(self) -> Text {
  (since, until) = @ends()
  parts = [since.map(day => "since={day}"), until.map(day => "until={day}")]
  "?" + parts.filter_map(part => part).join("&")
}

// The shores that there would be if only those dated inside it had been uploaded.
pub fn Window.uploads(self, shores: [Shore?]) -> List<Shore?> {
  (since, until) = @ends()
  shores.map(it => {
    date = date_of((try it).period)
    if since is some(first) and date < first { return none }
    if until is some(last) and date > last { return none }
    it
  })
}

// How far along the transect it first meets the segment, from 0 to 1. Each answer is one division
// of small whole numbers, so two are equal just if their places are.
fn Transect.share_to(self, a: Corner, b: Corner) -> F64? {
  (dx, dy) = (@to.0 - @from_x, @to.1)
  (ax, ay, bx, by) = (a.0 - @from_x, a.1, b.0 - @from_x, b.1)
  turn = F64(dx * (by - ay) - dy * (bx - ax))
  if turn != 0.0 {
    along_transect = F64(ax * by - ay * bx) / turn
    along_shore = F64(ax * dy - ay * dx) / turn
    is_met = 0.0 <= along_transect <= 1.0 and 0.0 <= along_shore <= 1.0
    return if is_met { along_transect } else { none }
  }

  // They're parallel, so they can only meet if they're in line.
  if ax * dy != ay * dx { return none }
  size = F64(dx * dx + dy * dy)
  (one, other) = (F64(ax * dx + ay * dy) / size, F64(bx * dx + by * dy) / size)
  if max(one, other) < 0.0 or min(one, other) > 1.0 { none } else { max(min(one, other), 0.0) }
}

// A crossing, in centimetres.
pub data Seen { slot: Int, period: Slot, doubt: Doubt, x: F64, y: F64, distance: F64 }

// Returns the transect's crossings in order of slot, which is the order of their names.
pub fn Transect.crossings(self, shores: [Shore?]) -> List<Seen> {
  var seen = List<Seen>()
  for slot, it in shores {
    shore = it else continue
    var shares = List<F64>()
    for i in 1..shore.path.size {
      if @share_to(shore.path[i - 1], shore.path[i]) is some(share) { shares.push(share) }
    }

    nearest = shares.min_by(share => share) else continue
    (dx, dy) = (F64((@to.0 - @from_x) * square) * nearest, F64(@to.1 * square) * nearest)
    seen.push(Seen {
      slot,
      period: shore.period,
      doubt: shore.doubt,
      x: F64(@from_x * square) + dx,
      y: dy,
      distance: (dx * dx + dy * dy).sqrt(),
    })
  }

  seen
}

pub data ModelRates { earliest: Text, latest: Text, end_point: F64, weighted: F64 }

// For each date, the nearest crossing counts, and of those at one place the least uncertain.
pub fn rates(seen: [Seen]) -> ModelRates? {
  var counted = List<Seen>()
  for period in 0..=2 {
    surveyed = seen.filter(it => it.period == period)
    if surveyed.min_by(it => (it.distance, it.doubt)) is some(nearest) { counted.push(nearest) }
  }

  [first, .., last] = counted else return none
  var rise = 0.0, run = 0.0
  for a in counted {
    for b in counted {
      years = F64(4 * (b.period - a.period))
      weight = years / F64(a.doubt * b.doubt).powi(2)
      rise += weight * (b.distance - a.distance)
      run += weight * years
    }
  }

  ModelRates {
    earliest: date_of(first.period),
    latest: date_of(last.period),
    end_point: (last.distance - first.distance) / F64(4 * (last.period - first.period)),
    weighted: rise / run,
  }
}
