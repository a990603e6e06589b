// The routes that report crossings and rates.
import csv
import error
import json { Json }
import time { Date }
import server/http { Anyone, Request }
import server/sheets
import server/verbs { Verbs }
import ./dates { SpanQuery, all_dates }
import ./geometry { Line }
import ./kept_rates
import ./rates { Crossing, Hundredths, RateReport, Uncertainty, rounded }
import ./state { database, CastName, Name }

pub fn add_routes(edit router: http.Router<()>) {
  router.read("GET /transects/:name/crossings", show_crossings)
  router.read("GET /transects/:name/rates", show_rates)

  // A download holds its snapshot of the data in memory, so a slow one can't go on forever.
  router.with(http.Options { time_limit: 20m }, group => {
    group.stream("GET /rates.csv", export_sheet)
    group.stream("GET /casts/:name/rates.csv", export_cast_sheet)
  })
}

data CrossingView is Json {
  shoreline: Text,
  date: Date,
  uncertainty_cm: Uncertainty,
  x: Hundredths,
  y: Hundredths,
  distance_cm: Hundredths,
}

fn crossing_view(line: Line, shoreline: Str, crossing: Crossing) -> CrossingView {
  (x, y) = line.position(crossing.at)
  CrossingView {
    shoreline,
    date: crossing.date,
    uncertainty_cm: crossing.uncertainty_cm,
    x: rounded(x),
    y: rounded(y),
    distance_cm: rounded(crossing.distance(line)),
  }
}

data CrossingList is Json { crossings: List<CrossingView> }

fn show_crossings(_: Anyone, request: Request, name: Name, query: SpanQuery) -> CrossingList {
  span = query.span()
  database.read(request, state => {
    line = error.found(state.transects.get(name)).line
    crossings = state.crossings_of(name, span)
    CrossingList {
      crossings: crossings.map(((shoreline, it)) => crossing_view(line, shoreline, it)),
    }
  })
}

fn show_rates(_: Anyone, name: Name, query: SpanQuery) -> RateReport {
  claim if succeeds {
    any kept_rates.for_span(_, asked, span) returned found {
      asked == name and span.since == query.since and span.until == query.until and found == result
    }
  }

  span = query.span()
  error.found(kept_rates.for_span(database.state(), name, span))
}

// Without this, Excel shows letters outside ASCII wrongly.
const byte_order_mark = "\u{feff}"

const transect_columns: List<Text> = ["transect", "crossing_count"]

const station_columns: List<Text> = [
  "transect", "along_cm", "start_x", "start_y", "end_x", "end_y", "crossing_count",
]

const rate_columns: List<Text> = [
  "earliest", "latest", "end_point_cm_per_year", "weighted_cm_per_year",
]

const crossing_columns: List<Text> = [
  "shoreline", "date", "uncertainty_cm", "x", "y", "distance_cm",
]

fn blanks(columns: [Text]) -> List<Text> { List.filled(columns.size, "") }

fn rate_cells(report: RateReport) -> List<Text> {
  match report.rates {
    some(it) => [
      "{it.earliest}",
      "{it.latest}",
      "{it.end_point_cm_per_year}",
      "{it.weighted_cm_per_year}",
    ]
    none => blanks(rate_columns)
  }
}

fn transect_cells(name: Str, report: RateReport) -> List<Text> {
  cells: List<Text> = [name, "{report.crossing_count}"]
  cells + rate_cells(report)
}

fn station_cells(name: Str, along_cm: Int, line: Line, report: RateReport) -> List<Text> {
  numbers = [along_cm, line.start.x, line.start.y, line.end.x, line.end.y, report.crossing_count]
  cells: List<Text> = [name]
  cells + numbers.map(number => "{number}") + rate_cells(report)
}

fn CrossingView.cells(self) -> List<Text> {
  [@shoreline, "{@date}", "{@uncertainty_cm}", "{@x}", "{@y}", "{@distance_cm}"]
}

const months: List<Text> = [
  "january", "february", "march", "april", "may", "june",
  "july", "august", "september", "october", "november", "december",
]

const digits_and_date_signs = ascii_set("0123456789 -.,:")

fn is_month(word: Str) -> Bool {
  word.size >= 3 and months.any(month => month.starts_with(word))
}

// Whether the name's words are those of a date or a time, as in Oct2012, 9 pm or 2020-06-01T10:00.
fn has_date_words(name: Str) -> Bool {
  text = name.trim().lower_ascii()
  words = text.split_in(digits_and_date_signs).filter(word => not word.is_empty())
  match words {
    ["am" | "pm"] => text.ends_with(words[0])
    ["a" | "p"] => text.ends_with(" {words[0]}")
    ["t"] => text.has(':')
    [month] | [month, "am" | "pm"] => is_month(month)
    else => false
  }
}

// :words lets dates with words through. :codes marks every name with a digit, even t1, so it's only
// used for those.
fn name_format(name: Str) -> csv.ColumnFormat {
  if has_date_words(name) { :codes } else { :words }
}

// Each part of a row begins with a name. A Writer's formats are fixed, so each row has its own.
fn row(start: [Text], rest: [Text] = []) -> Text {
  var formats = List.filled(start.size + 1, csv.ColumnFormat.general)
  formats[0] = name_format(start[0])
  if rest.first() is some(name) { formats[start.size] = name_format(name) }

  var writer = csv.Writer.for_people(',', formats)
  for cell in start { writer.write_cell(cell) }
  for cell in rest { writer.write_cell(cell) }
  writer.end_row()
  writer.take_text()
}

// A row for each crossing in the span, which repeats its transect's rates. A transect that has none
// still gets a row. The sheet shows the data at one moment, and is sent a transect at a time, since
// it can have ten million rows.
fn export_sheet(_: Anyone, edit out: http.Stream, query: SpanQuery) {
  span = query.span()
  state = database.state()
  out.send_with(http.bytes(200, sheets.content_type, []).as_attachment("rates.csv"), body => {
    // The CPU limit starts again whenever bytes are sent. A span can leave out so many crossings
    // that finding a first buffer's worth of rows would use it up.
    header = byte_order_mark + row(transect_columns + rate_columns, crossing_columns)
    if span == all_dates { body.add(header) } else { body.add_now(header) }
    for (name, transect) in state.transects.all().to_list() {
      report = kept_rates.for_span(state, name, span) else panic("the transect was just listed")
      start = transect_cells(name, report)
      crossings = state.crossings_of(name, span)
      var rows = ""
      if crossings.is_empty() { rows.add(row(start, blanks(crossing_columns))) }
      for (shoreline, crossing) in crossings {
        rows.add(row(start, crossing_view(transect.line, shoreline, crossing).cells()))
      }

      body.add(rows)
    }
  })
}

// A row for each transect that the cast still has, in order along the baseline, at one moment.
fn export_cast_sheet(_: Anyone, edit out: http.Stream, name: CastName, query: SpanQuery) {
  span = query.span()
  state = database.state()
  if not state.casts.has(name) { fail error.not_found() }
  out.send_with(http.bytes(200, sheets.content_type, []).as_attachment("{name}.csv"), body => {
    // The CPU limit starts again whenever bytes are sent. These rows are short, so working out a
    // first buffer's worth of rates could use it up.
    body.add_now(byte_order_mark + row(station_columns + rate_columns))
    for (transect_name, transect) in state.transects_of(name) {
      station = transect.station else panic("the transect was found by its station")
      report =
        kept_rates.for_span(state, transect_name, span) else panic("the transect was just listed")
      body.add(row(station_cells(transect_name, station.along_cm, transect.line, report)))
    }
  })
}
