// The routes that report one transect's crossings and rates, as JSON.
import error
import json { Json }
import time { Date }
import server/http { Anyone, Request }
import server/verbs { Verbs }
import ./dates { SpanQuery }
import ./geometry { Line }
import ./kept_rates
import ./rates { Crossing, Hundredths, RateReport, Uncertainty, rounded }
import ./state { database, Name }

pub fn add_routes(edit router: http.Router<()>) {
  router.read("GET /transects/:name/crossings", show_crossings)
  router.read("GET /transects/:name/rates", show_rates)
}

pub data CrossingView is Json {
  shoreline: Text,
  date: Date,
  uncertainty_cm: Uncertainty,
  x: Hundredths,
  y: Hundredths,
  distance_cm: Hundredths,
}

pub fn crossing_view(line: Line, shoreline: Str, crossing: Crossing) -> CrossingView {
  (x, y) = line.position(crossing.at)
  CrossingView {
    shoreline,
    date: crossing.date,
    uncertainty_cm: crossing.uncertainty_cm,
    x: rounded(x),
    y: rounded(y),
    distance_cm: rounded(crossing.distance(line)),
  }
}

data CrossingList is Json { crossings: List<CrossingView> }

fn show_crossings(_: Anyone, request: Request, name: Name, query: SpanQuery) -> CrossingList {
  span = query.span()
  database.read(request, state => {
    line = error.found(state.transects.get(name)).line
    crossings = state.crossings_of(name, span)
    CrossingList {
      crossings: crossings.map(((shoreline, it)) => crossing_view(line, shoreline, it)),
    }
  })
}

fn show_rates(_: Anyone, name: Name, query: SpanQuery) -> RateReport {
  claim if succeeds {
    any kept_rates.for_span(_, asked, span) returned found {
      asked == name and span.since == query.since and span.until == query.until and found == result
    }
  }

  span = query.span()
  error.found(kept_rates.for_span(database.state(), name, span))
}
