// The routes for shorelines and their trace files.
import error
import json { Json }
import tasks
import time { Date }
import server/attachments
import server/http { Anyone, NoLimit, Request, Response }
import server/rules
import server/verbs { Verbs }
import ./paging { PageQuery }
import ./rates { Uncertainty }
import ./state { database, max_search_time, Name, Shoreline, State }
import ./trace

const max_file_bytes = 8 << 20

// Counted from when the file has arrived. It's as long as any other write gets.
const max_upload_time = 30s

// There are no accounts, so all files count against one quota.
const file_owner = "shorelines"

pub fn add_routes(edit router: http.Router<()>) {
  router.read("GET /shorelines", list)
  router.read("GET /shorelines/:name", show)
  router.stream("GET /shorelines/:name/trace", download)
  router.with(http.Options { cpu: max_search_time }, group => {
    group.write("PATCH /shorelines/:name", correct)
    group.write("DELETE /shorelines/:name", remove)
    group.with(http.Options { max_body: max_file_bytes }, uploads => {
      uploads.write_stream("PUT /shorelines/:name", upload)
    })
  })
}

data ShorelineView is Json { name: Text, date: Date, uncertainty_cm: Uncertainty, sha256: Text }

fn view(name: Str, shoreline: Shoreline) -> ShorelineView {
  ShorelineView {
    name,
    date: shoreline.date,
    uncertainty_cm: shoreline.uncertainty_cm,
    sha256: shoreline.file.sha256,
  }
}

data ShorelinePage { shorelines: List<ShorelineView>, next: Text? }
ShorelinePage is Json { writes_null = true }

fn list(_: Anyone, request: Request, query: PageQuery) -> ShorelinePage {
  database.read(request, state => {
    page = query.page(:shorelines, state.shorelines.all(), (name, it) => view(name, it))
    ShorelinePage { shorelines: page.items, next: page.next }
  })
}

fn show(_: Anyone, request: Request, name: Name) -> ShorelineView {
  error.found(database.read(request, state => state.shorelines.read(name, it => view(name, it))))
}

fn download(_: Anyone, edit out: http.Stream, request: Request, name: Name) {
  file = error.found(database.read(request, state => state.shorelines.read(name, it => it.file)))
  attachments.send(request, database.upload_folder(), file, "text/csv", "{name}.csv", edit out)
}

pub data Survey is http.Query { date: Date, uncertainty_cm: Uncertainty }

// Any other value of the header is ignored. It's read a line at a time, since joining them would
// make another value of a `*` that was sent twice.
fn allows_replacing(request: Request) -> Bool {
  request.headers_to_forward(["if-none-match"]).all(((_, value)) => value != "*")
}

// `receive` is the one way to store a file that honours an idempotency key. The route doesn't set
// `stream_body`, so that the trace can be read and checked before anything is stored.
fn upload(
  _: Anyone<NoLimit>,
  edit out: http.Stream,
  request: Request,
  name: Name,
  survey: Survey,
  body: http.Body,
) {
  claim before State.put_shoreline(_, _, _, allowed) { allowed == allows_replacing(request) }

  may_replace = allows_replacing(request)

  // Like the other writes, and unlike other streams, it goes on if its client hangs up.
  tasks.uncanceled(max_upload_time, () => {
    parsed = request.compute(() => trace.parse(body.bytes))
    attachments.receive(
      request,
      rules.no_caller(),
      database.upload_folder(),
      max_file_bytes,
      edit out,
      database,
      (state, _) => {
        // Checked here too, so that a lack of room for the file doesn't hide a taken name.
        state.check_shoreline_name(name, may_replace)
        file_owner
      },
      (state, _, file) => {
        shoreline = Shoreline {
          date: survey.date,
          uncertainty_cm: survey.uncertainty_cm,
          file,
          trace: parsed,
        }

        is_new = state.put_shoreline(name, shoreline, may_replace)
        http.json_of(if is_new { 201 } else { 200 }, view(name, shoreline))
      },
    )
  })
}

data Correction { date: Date?, uncertainty_cm: Uncertainty? }
Correction is Json { null_is_none = false }

fn correct(_: Anyone<NoLimit>, request: Request, name: Name, correction: Correction) -> Response {
  database.write(request, rules.no_caller(), (state, _) => {
    shoreline = state.correct_shoreline(name, correction.date, correction.uncertainty_cm)
    http.json_of(200, view(name, shoreline))
  })
}

fn remove(_: Anyone<NoLimit>, request: Request, name: Name) -> Response {
  database.write(request, rules.no_caller(), (state, _) => {
    state.remove_shoreline(name)
    http.empty(204)
  })
}
