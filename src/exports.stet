// The routes that export crossings and rates as sheets.
import error
import server/http { Anyone }
import server/sheets
import server/verbs { Verbs }
import ./dates { SpanQuery, all_dates }
import ./geometry { Line }
import ./kept_rates
import ./rates { RateReport }
import ./reports { CrossingView, crossing_view }
import ./sheet_rows { row }
import ./state { database, CastName }

pub fn add_routes(edit router: http.Router<()>) {
  // A download holds its snapshot of the data in memory, so a slow one can't go on forever.
  router.with(http.Options { time_limit: 20m }, group => {
    group.stream("GET /rates.csv", export_sheet)
    group.stream("GET /casts/:name/rates.csv", export_cast_sheet)
  })
}

const transect_columns: List<Text> = ["transect", "crossing_count"]

const station_columns: List<Text> = [
  "transect", "along_cm", "start_x", "start_y", "end_x", "end_y", "crossing_count",
]

const rate_columns: List<Text> = [
  "earliest", "latest", "end_point_cm_per_year", "weighted_cm_per_year",
]

const crossing_columns: List<Text> = [
  "shoreline", "date", "uncertainty_cm", "x", "y", "distance_cm",
]

fn blanks(columns: [Text]) -> List<Text> { List.filled(columns.size, "") }

fn rate_cells(report: RateReport) -> List<Text> {
  match report.rates {
    some(it) => [
      "{it.earliest}",
      "{it.latest}",
      "{it.end_point_cm_per_year}",
      "{it.weighted_cm_per_year}",
    ]
    none => blanks(rate_columns)
  }
}

fn transect_cells(name: Str, report: RateReport) -> List<Text> {
  cells: List<Text> = [name, "{report.crossing_count}"]
  cells + rate_cells(report)
}

fn station_cells(name: Str, along_cm: Int, line: Line, report: RateReport) -> List<Text> {
  numbers = [along_cm, line.start.x, line.start.y, line.end.x, line.end.y, report.crossing_count]
  cells: List<Text> = [name]
  cells + numbers.map(number => "{number}") + rate_cells(report)
}

fn crossing_cells(it: CrossingView) -> List<Text> {
  [it.shoreline, "{it.date}", "{it.uncertainty_cm}", "{it.x}", "{it.y}", "{it.distance_cm}"]
}

// Without this, Excel shows letters outside ASCII wrongly.
const byte_order_mark = "\u{feff}"

// A sheet is sparse if it reads crossings that get no row. Finding a first buffer's worth of its
// rows could use up the CPU limit, which starts again whenever bytes are sent, so it sends its
// header at once. Any other sheet waits, so that a short one is sent whole, with its length.
fn send_sheet(
  edit out: http.Stream,
  file_name: Str,
  header: Str,
  is_sparse: Bool,
  add_rows: fn(edit http.BodyWriter) fails error.Error,
) {
  out.send_with(http.bytes(200, sheets.content_type, []).as_attachment(file_name), body => {
    body.add(byte_order_mark + header)
    if is_sparse { body.add_now([]) }
    add_rows(edit body)
  })
}

// A row for each crossing in the span, which repeats its transect's rates. A transect that has none
// still gets a row. The sheet shows the data at one moment, and is sent a transect at a time, since
// it can have ten million rows.
fn export_sheet(_: Anyone, edit out: http.Stream, query: SpanQuery) {
  span = query.span()
  state = database.state()
  header = row(transect_columns + rate_columns, crossing_columns)
  send_sheet(edit out, "rates.csv", header, is_sparse: span != all_dates, body => {
    for (name, transect) in state.transects.all().to_list() {
      report = kept_rates.for_span(state, name, span) else panic("the transect was just listed")
      start = transect_cells(name, report)
      crossings = state.crossings_of(name, span)
      var rows = ""
      if crossings.is_empty() { rows.add(row(start, blanks(crossing_columns))) }
      for (shoreline, crossing) in crossings {
        rows.add(row(start, crossing_cells(crossing_view(transect.line, shoreline, crossing))))
      }

      body.add(rows)
    }
  })
}

// A row for each transect that the cast still has, in order along the baseline, at one moment.
fn export_cast_sheet(_: Anyone, edit out: http.Stream, name: CastName, query: SpanQuery) {
  span = query.span()
  state = database.state()
  if not state.casts.has(name) { fail error.not_found() }
  header = row(station_columns + rate_columns)
  send_sheet(edit out, "{name}.csv", header, is_sparse: true, body => {
    for (transect_name, transect) in state.transects_of(name) {
      station = transect.station else panic("the transect was found by its station")
      report =
        kept_rates.for_span(state, transect_name, span) else panic("the transect was just listed")
      body.add(row(station_cells(transect_name, station.along_cm, transect.line, report)))
    }
  })
}
