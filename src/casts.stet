// The routes for casts, which place transects all along the baseline in one call.
import error
import json { Json }
import system
import server/http { Anyone, NoLimit, Request, Response }
import server/rules
import server/verbs { Verbs }
import ./casting { Settings, Side, Length }
import ./paging { PageQuery }
import ./state { database, CastName, State }

// The CPU time for casting or removing a cast, which other changes wait for. 10,000 transects
// across 50 long shorelines have to succeed, and take about 4 s. With long names they take more
// memory than a request usually gets, so only the server's own limit applies.
const max_cast_time = 20s

pub fn add_routes(edit router: http.Router<()>) {
  router.read("GET /casts", list)
  router.read("GET /casts/:name", show)
  router.with(http.Options { cpu: max_cast_time, memory: system.no_limit }, group => {
    group.with_errors(explain_refusal, explained => explained.write("PUT /casts/:name", add))
    group.write("DELETE /casts/:name", remove)
  })
}

data CastView is Json {
  name: Text,
  spacing_cm: Length,
  length_cm: Length,
  side: Side,
  smoothing_cm: Length,
  transect_count: Int,
}

fn view(state: State, name: Str, settings: Settings) -> CastView {
  Settings { spacing_cm, length_cm, side, smoothing_cm } = settings
  transect_count = state.transect_count(name)
  CastView { name, spacing_cm, length_cm, side, smoothing_cm, transect_count }
}

data CastPage { casts: List<CastView>, next: Text? }
CastPage is Json { writes_null = true }

fn list(_: Anyone, request: Request, query: PageQuery) -> CastPage {
  database.read(request, state => {
    page = query.page(:casts, state.casts.all(), (name, it) => view(state, name, it))
    CastPage { casts: page.items, next: page.next }
  })
}

fn show(_: Anyone, request: Request, name: CastName) -> CastView {
  database.read(request, state => view(state, name, error.found(state.casts.get(name))))
}

data NewCast { spacing_cm: Length, length_cm: Length, side: Side, smoothing_cm: Length? }
NewCast is Json { null_is_none = false }

// The name is taken as it comes, since a path that doesn't fit its type would get 404.
fn add(_: Anyone<NoLimit>, request: Request, name: Str, new: NewCast) -> Response {
  cast = CastName.of(name) else fail error.bad_request("a cast's name has at most 94 bytes")
  NewCast { spacing_cm, length_cm, side, smoothing_cm } = new
  settings = Settings { spacing_cm, length_cm, side, smoothing_cm: smoothing_cm else spacing_cm }
  database.write(request, rules.no_caller(), (state, _) => {
    is_new = state.add_cast(cast, settings)
    http.json_of(if is_new { 201 } else { 200 }, view(state, cast, settings))
  })
}

data Refusal is Json { error: Text, message: Text }

// An error's own message is logged, so it can't hold a name. This sends its sentence, in the usual
// format.
fn explain_refusal(_: Request, failure: error.Error) -> Response {
  (sentence, values) = failure.sentence() else fail failure
  var message = sentence
  for (placeholder, value) in values { message = message.replace("\{{placeholder}}", value) }
  http.json(failure.status, json.encode(Refusal { error: failure.code, message }))
}

fn remove(_: Anyone<NoLimit>, request: Request, name: CastName) -> Response {
  database.write(request, rules.no_caller(), (state, _) => {
    state.remove_cast(name)
    http.empty(204)
  })
}
