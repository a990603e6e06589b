// A shoreline's trace: reading its file, and finding where a transect crosses it.
import csv
import error
import server/store
import ./geometry { Bounds, Fraction, Line, Point, is_no_later, is_on_segment }

const max_points = 100_000
const max_columns = 100

// A trace's segments are grouped in runs of this many, so that a search can skip most of them.
const run_size = 256

// Segment i joins points i and i + 1. `runs` has the bounds of each run of segments.
pub type Trace { pub readonly points: List<Point>, runs: List<Bounds> }
  claim @points.size >= 2 and @runs.size == (@points.size - 1).ceil_div(run_size)
  claim every i in 0..@points.size - 1 {
    @runs[i / run_size].has(@points[i]) and @runs[i / run_size].has(@points[i + 1])
  }

pub Trace is store.Row

pub fn Trace.new(take points: List<Point>) -> Trace {
  require points.size >= 2
  claim result.points == points

  segments = points.size - 1
  var runs = List<Bounds>()
  for run in 0..segments.ceil_div(run_size) {
    runs.push(Bounds.around(points[run * run_size..=min((run + 1) * run_size, segments)]))
  }

  Trace { points, runs }
}

// Reads a CSV file that has the columns x and y, and a line for each point in order, with no empty
// line between two of them.
pub fn parse(file: [u8]) -> Trace {
  text = file.utf8() else fail error.bad_request("a trace is CSV, in UTF-8")
  refuse_overruns(text)
  points = read_points(text) catch failure {
    fail match failure {
      csv.ParseError(problem) => problem.error()
      csv.RecordError(problem) => problem.error()
      error.Error(problem) => problem
    }
  }

  if points.size < 2 { fail error.bad_request("a trace needs at least two points") }
  Trace.new(points)
}

type Quoting = may_open | open | unquoted

// A doubled quote closes its cell and opens it again. One in an unquoted cell opens nothing.
table quoting_after(before: Quoting, byte: u8) -> Quoting {
  :open     | '"'         => :may_open
  :open     | _           => :open
  :may_open | '"'         => :open
  _         | ',' or '\n' => :may_open
  _         | _           => :unquoted
}

// A quoted cell that ran past its line could swallow points. This comes before the CSV reader,
// which would blame a later line if the cell didn't close properly.
fn refuse_overruns(text: Str) {
  var line = 1, quoting = Quoting.may_open
  for byte in text.trim_prefix("\u{feff}").bytes {
    if quoting == :open and byte is '\n' | '\r' {
      fail error.bad_request(
        "line {line} leaves a quote open: a cell can't run past the end of its line"
      )
    }

    if byte == '\n' { line += 1 }
    quoting = quoting_after(quoting, byte)
  }
}

fn read_points(text: Str) -> List<Point> {
  var reader = csv.named_reader(text, ',', max_cells: max_columns), points = List<Point>()
  var previous_row = 0
  while reader.next() {
    // The reader skips empty lines, but counts each as a row.
    skipped = reader.row_number - previous_row - 1
    if skipped > 0 and not points.is_empty() {
      gap = reader.line - skipped
      fail error.bad_request(
        "line {gap} is empty: upload separate stretches as separate shorelines"
      )
    }

    previous_row = reader.row_number
    if points.size == max_points { fail error.new(413, "a trace has at most 100,000 points") }
    points.push(reader.decode<Point>())
  }

  points
}

// Whether `found` is the first place where the line meets any of the first `count` segments, or
// none if it meets none of them.
pub spec fn is_first_crossing(line: Line, found: Fraction?, points: [Point], count: Int) -> Bool {
  require count < points.size

  (if found is some(at) {
    any i in 0..count { is_on_segment(line, at, points[i], points[i + 1]) }
  })
    and every i in 0..count {
      every other: Fraction {
        if is_on_segment(line, other, points[i], points[i + 1]) { is_no_later(found, other) }
      }
    }
}

pub proof fn same_place_is_first(line: Line, at: Fraction, same: Fraction, points: [Point]) {
  require points.size >= 2, geometry.is_same_place(at, same)
  require is_first_crossing(line, at, points, points.size - 1)
  claim is_first_crossing(line, same, points, points.size - 1)
}

// Returns the place nearest the line's start where the trace meets it.
pub fn Trace.first_crossing(self, line: Line) -> Fraction? {
  claim is_first_crossing(line, result, @points, @points.size - 1)

  segments = @points.size - 1
  candidates = @runs_along(line)
  var first: Fraction? = none
  for done, (run, approach) in candidates {
    invariant @is_met_at(line, first)
    invariant every k in 0..done {
      every i in 0..segments {
        if i / run_size == candidates[k].0 { @is_met_no_sooner(line, i, first) }
      }
    }

    (from, to) = (run * run_size, min((run + 1) * run_size, segments))
    if first is some(found) and not approach.is_before(found) {
      prove every i in from..to { @is_met_no_sooner(line, i, approach) } by {
        run_is_approached_first(self, line, i)
      }

      continue
    }

    spec was = first
    for i in from..to {
      invariant every at: Fraction {
        if is_no_later(was, at) { is_no_later(first, at) }
      }

      invariant every j in from..i { @is_met_no_sooner(line, j, first) }

      first = geometry.earlier(first, line.meet(@points[i], @points[i + 1]))
    }
  }

  // A run that isn't a candidate has no approach, so the line misses all of it.
  prove every i in 0..segments { @is_met_no_sooner(line, i, first) } by {
    run_is_approached_first(self, line, i)
  }

  first
}

// Returns each run that the line may meet, with its approach to that run. The nearest come first,
// so that a crossing in one of those rules out the rest, however often the shore winds back.
fn Trace.runs_along(self, line: Line) -> List<(Int, Fraction)> {
  claim every (run, approach) in result {
    0 <= run < @runs.size and line.approach(@runs[run]) == approach
  }

  claim every run, bounds in @runs {
    if line.approach(bounds) is some(approach) { result.has((run, approach)) }
  }

  var found = List<(Int, Fraction)>()
  for run, bounds in @runs {
    if line.approach(bounds) is some(approach) { found.push((run, approach)) }
  }

  found.sort_by(((_, approach)) => approach.part)  // They all have the same `whole`.
  found
}

// Whether the line meets the trace at `found`, if that's a place.
spec fn Trace.is_met_at(self, line: Line, found: Fraction?) -> Bool {
  if found is some(at) {
    any i in 0..@points.size - 1 { is_on_segment(line, at, @points[i], @points[i + 1]) }
  }
}

// Whether the line meets segment i only at or after `found`, and not at all if that's none.
spec fn Trace.is_met_no_sooner(self, line: Line, i: Int, found: Fraction?) -> Bool {
  require 0 <= i < @points.size - 1

  every at: Fraction {
    if is_on_segment(line, at, @points[i], @points[i + 1]) { is_no_later(found, at) }
  }
}

proof fn run_is_approached_first(trace: Trace, line: Line, i: Int) {
  require 0 <= i < trace.points.size - 1

  spec bounds = trace.runs[i / run_size]
  claim trace.is_met_no_sooner(line, i, line.approach(bounds))

  prove every at: Fraction {
    if is_on_segment(line, at, trace.points[i], trace.points[i + 1]) {
      is_no_later(line.approach(bounds), at)
    }
  } by {
    geometry.approach_comes_first(line, bounds, at, trace.points[i], trace.points[i + 1])
  }
}
