// Refuses a request that has a query parameter that its route doesn't take. The library would
// ignore it, and so answer a question that nobody asked.
import error
import format
import url
import server/http
import ./dates { SpanQuery }
import ./paging { PageQuery }
import ./shorelines { Survey }

const names_in<T: http.Query>: List<Str> = format.names_of<T, http.InQuery>()

// A route that isn't listed takes none.
table taken_by(method: Str, pattern: Str) -> [Str] {
  "GET" or "HEAD" | "/transects" or "/casts" or "/shorelines" => names_in<PageQuery>
  "GET" or "HEAD" | "/transects/:name/crossings"              => names_in<SpanQuery>
  "GET" or "HEAD" | "/transects/:name/rates"                  => names_in<SpanQuery>
  "GET" or "HEAD" | "/rates.csv" or "/casts/:name/rates.csv"  => names_in<SpanQuery>
  "PUT"           | "/shorelines/:name"                       => names_in<Survey>
  _               | _                                         => []
}

// The library's usual order, with the parameters checked just before the route runs. Every request
// comes through here, apart from a health check.
pub data CheckedFirst {}

pub CheckedFirst is http.Order<()> {
  fn answer(self, edit arrived: http.Arrived<()>, steps: http.OrderSteps<()>) -> http.Response {
    arrived.require_path()
    route = arrived.require_route()
    refuse_others(arrived.request().target(), taken_by(route.method, arrived.pattern(route)))
    arrived.run(steps, route)
  }
}

fn refuse_others(target: Str, taken: [Str]) {
  (_, query) = target.cut('?')
  for parameter in url.parse_query(query else return) {
    if not taken.has(parameter.name) {
      fail error.with_field(error.bad_request("this route has no such parameter"), parameter.name)
    }
  }
}
