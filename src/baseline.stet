// The routes for the baseline that transects are cast from.
import error
import server/http { Anyone, NoLimit, Request, Response }
import server/rules
import server/verbs { Verbs }
import ./state { database, Baseline }

pub fn add_routes(edit router: http.Router<()>) {
  router.read("GET /baseline", show)

  // allow(mass-assignment): a baseline is only its points, which are all the sender's to set
  router.with(http.Options { max_body: 1 << 20 }, group => group.write("PUT /baseline", set))
}

fn show(_: Anyone, request: Request) -> Baseline {
  error.found(database.read(request, state => state.baseline()))
}

fn set(_: Anyone<NoLimit>, request: Request, baseline: Baseline) -> Response {
  database.write(request, rules.no_caller(), (state, _) => {
    state.set_baseline(baseline)
    http.empty(204)
  })
}
