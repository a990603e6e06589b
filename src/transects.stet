// The routes for transects.
import error
import json { Json }
import server/http { Anyone, NoLimit, Request, Response }
import server/rules
import server/verbs { Verbs }
import ./geometry { Line, Point }
import ./paging { PageQuery }
import ./state { database, max_search_time, Name }

pub fn add_routes(edit router: http.Router<()>) {
  router.read("GET /transects", list)
  router.read("GET /transects/:name", show)
  router.write("DELETE /transects/:name", remove)
  router.with(
    http.Options { cpu: max_search_time },
    group => group.write("PUT /transects/:name", add),
  )
}

data TransectView is Json { name: Text, start: Point, end: Point }

fn view(name: Str, line: Line) -> TransectView {
  TransectView { name, start: line.start, end: line.end }
}

data TransectPage { transects: List<TransectView>, next: Text? }
TransectPage is Json { writes_null = true }

fn list(_: Anyone, request: Request, query: PageQuery) -> TransectPage {
  database.read(request, state => {
    page = query.page(:transects, state.transects.all(), (name, it) => view(name, it.line))
    TransectPage { transects: page.items, next: page.next }
  })
}

fn show(_: Anyone, request: Request, name: Name) -> TransectView {
  view(name, error.found(database.read(request, state => state.transects.get(name))).line)
}

data NewTransect is Json { start: Point, end: Point }

fn add(_: Anyone<NoLimit>, request: Request, name: Name, new: NewTransect) -> Response {
  line = Line.between(new.start, new.end)
    else fail error.bad_request("a transect's ends differ, by at most 100 km in x and in y")

  database.write(request, rules.no_caller(), (state, _) => {
    is_new = state.add_transect(name, line)
    http.json_of(if is_new { 201 } else { 200 }, view(name, line))
  })
}

fn remove(_: Anyone<NoLimit>, request: Request, name: Name) -> Response {
  database.write(request, rules.no_caller(), (state, _) => {
    state.remove_transect(name)
    http.empty(204)
  })
}
