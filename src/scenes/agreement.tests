// Compares the server with the plain model, on drawn coasts and after drawn changes.
import json
import time
import server/scenarios { Reply, anonymous, kill, start, wait }
import /src/main { with_server }
import ./client {
  cast_sheet, correct, count_in_cast, exported, names_of, put_baseline, put_cast, put_line,
  put_points, rates_of, upload,
}
import ./model {
  Cast, Detail, Doubt, Drawing, Seen, Shore, Slot, Transect, Window, date_of, plainly, square,
}

with scenarios

// A transect's name, which may be one that a cast would give.
type Label = plain(Slot) | numbered(Slot, Slot)

fn Label.text(self) -> Text {
  match self {
    :plain(slot) => "t{slot}"
    :numbered(cast, index) => "c{cast}-0000{index + 1}"
  }
}

type Action =
  | upload(Slot, Shore, Drawing)
  | redraw(Slot, Drawing)
  | move_end(Slot, Shore)
  | redate(Slot, Slot)
  | reweigh(Slot, Doubt)
  | remove(Slot)
  | add_transect(Label, Transect)
  | remove_transect(Label)
  | add_cast(Slot, Cast)
  | remove_cast(Slot)
  | crash

type Actions = List<Action> where it.size <= 12

// What the server last said of a transect's rates, and the crossings that it had then.
data Served { seen: List<Seen>, body: Text }

// A transect, with the cast that it's part of.
data Placed { line: Transect, cast: Slot? = none, served: Served? = none }

fn Placed.cast_row(self, name: Str, last_cells: Str) -> Text {
  (x, y) = (@line.from_x * square, @line.to.1 * square)
  "{name},{x},{x},0,{x},{y},{last_cells}"
}

// What the server should have. Slot i is the shoreline "s{i}" or the cast "c{i}".
type Coast {
  shores: List<Shore?> = [none, none, none],
  casts: List<Cast?> = [none, none, none],
  transects: Map<Text, Placed> = Map(),
}

fn found_status(is_there: Bool, status: Int) -> Int {
  if is_there { status } else { 404 }
}

// Takes the action on both the server and the model.
fn Coast.act(edit self, action: Action) {
  match action {
    :upload(slot, it, drawing) => {
      reply = upload("s{slot}", date_of(it.period), it.file(drawing), it.doubt)
      expect reply.status() == if @shores[slot] is none { 201 } else { 200 }
      @shores[slot] = it
    }
    :redraw(slot, drawing) => if @shores[slot] is some(it) { @act(:upload(slot, it, drawing)) }
    :move_end(slot, other) => if @shores[slot] is some(it) {
      moved = Shore { ..it, path: it.path[..it.path.size - 1] + other.path[..1] }
      @act(:upload(slot, moved, plainly))
    }
    :redate(slot, period) => {
      reply = correct("s{slot}", json.object().put("date", date_of(period)).finish())
      expect reply.status() == found_status(@shores[slot] is not none, 200)
      if edit @shores[slot] is some(it) { it.period = period }
    }
    :reweigh(slot, doubt) => {
      reply = correct("s{slot}", json.object().put("uncertainty_cm", doubt).finish())
      expect reply.status() == found_status(@shores[slot] is not none, 200)
      if edit @shores[slot] is some(it) { it.doubt = doubt }
    }
    :remove(slot) => {
      reply = anonymous().delete("/shorelines/s{slot}")
      expect reply.status() == found_status(@shores[slot] is not none, 204)
      @shores[slot] = none
    }
    :add_transect(label, it) => {
      name = label.text()
      reply = put_line(name, it.from_x * square, 0, it.to.0 * square, it.to.1 * square)
      expect reply.status() == match @transects.get(name) {
        _ if it.to == (it.from_x, 0) => 400
        some(earlier) => if earlier.line == it { 200 } else { 409 }
        none => 201
      }

      if reply.status() == 201 { @transects[name] = Placed { line: it } }
    }
    :remove_transect(label) => {
      reply = anonymous().delete("/transects/{label.text()}")
      expect reply.status() == found_status(@transects.has(label.text()), 204)
      _ = @transects.swap_remove(label.text())
      for slot in 0..@casts.size {
        if not @transects.any((_, it) => it.cast == slot) { @casts[slot] = none }
      }
    }
    :add_cast(slot, cast) => {
      made = cast.transects("c{slot}")
      reply = put_cast("c{slot}", cast.spacing * square, cast.length * square)
      expect reply.status() == match @casts[slot] {
        some(earlier) => if earlier == cast { 200 } else { 409 }
        none => if made.any(((name, _)) => @transects.has(name)) { 409 } else { 201 }
      }

      if reply.status() == 201 {
        @casts[slot] = cast
        for (name, line) in made { @transects[name] = Placed { line, cast: slot } }
      }
    }
    :remove_cast(slot) => {
      reply = anonymous().delete("/casts/c{slot}")
      expect reply.status() == found_status(@casts[slot] is not none, 204)
      @casts[slot] = none
      @transects.retain((_, it) => it.cast != slot)
    }
    :crash => {
      kill()
      start([])
      for _, edit it in @transects { it.served = none }
    }
  }
}

fn rounds_to(value: F64, reported: Str) -> Bool {
  reported.to_float() is some(number) and (number - value).abs() <= 0.005_000_1
}

// Checks a transect's rates, and returns the cells that should begin its rows in the sheet.
fn checked_rates(reply: Reply, seen: [Seen]) -> Text {
  expect reply.int_at("crossing_count") == seen.size
  rates = model.rates(seen) else {
    expect reply.json_at("rates") == "null"
    return "{seen.size},,,,"
  }

  end_point = reply.json_at("rates.end_point_cm_per_year")
  weighted = reply.json_at("rates.weighted_cm_per_year")
  expect rounds_to(rates.end_point, end_point) and rounds_to(rates.weighted, weighted)
  expect reply.text_at("rates.earliest") == rates.earliest
  expect reply.text_at("rates.latest") == rates.latest
  "{seen.size},{rates.earliest},{rates.latest},{end_point},{weighted}"
}

// Checks a transect's crossings, and returns the cells that should end each of its rows.
fn checked_crossings(reply: Reply, seen: [Seen]) -> List<Text> {
  expect reply.int_at("crossings.size") == seen.size
  var rows = List<Text>()
  for i, it in seen.sorted_by(crossing => (crossing.period, crossing.slot)) {
    listed = ["x", "y", "distance_cm"].map(field => reply.json_at("crossings.{i}.{field}"))
    expect rounds_to(it.x, listed[0]) and rounds_to(it.y, listed[1])
    expect rounds_to(it.distance, listed[2])
    expect reply.text_at("crossings.{i}.shoreline") == "s{it.slot}"
    expect reply.text_at("crossings.{i}.date") == date_of(it.period)
    expect reply.int_at("crossings.{i}.uncertainty_cm") == it.doubt
    rows.push("s{it.slot},{date_of(it.period)},{it.doubt},{listed.join(",")}")
  }

  if rows.is_empty() { [",,,,,"] } else { rows }
}

// Compares all four reports for a query with the model's for these shores. The caller downloads
// the sheet, since it may want to know when that happened.
fn Coast.expect_reports(self, query: Str, shores: [Shore?], sheet: [Text]) {
  var rows = List<Text>(), cast_rows = List.filled(@casts.size, List<Text>())
  for name in @transects.keys().sorted() {
    placed = @transects.get(name) else panic("it was just listed")
    seen = placed.line.crossings(shores)
    first_cells = checked_rates(rates_of(name, query), seen)
    for rest in checked_crossings(anonymous().get("/transects/{name}/crossings{query}"), seen) {
      rows.push("{name},{first_cells},{rest}")
    }

    if placed.cast is some(slot) { cast_rows[slot].push(placed.cast_row(name, first_cells)) }
  }

  expect sheet[1..] == rows
  for slot, cast in @casts {
    if cast is not none { expect cast_sheet("c{slot}", query) == cast_rows[slot] }
  }
}

fn Coast.expect_same_transects_and_casts(self) {
  expect names_of("transects") == @transects.keys().sorted()
  for slot in 0..=2 {
    if not @transects.has("t{slot}") { expect rates_of("t{slot}").status() == 404 }
  }

  for slot, cast in @casts {
    if cast is none {
      expect anonymous().get("/casts/c{slot}").status() == 404
    } else {
      expect count_in_cast("c{slot}") == @transects.count((_, it) => it.cast == slot)
    }
  }
}

// Expects each transect's rates to have been kept if its crossings are as they were last time, and
// otherwise to have been worked out between these two moments.
fn Coast.expect_kept_rates(edit self, began: Moment, ended: Moment) {
  for name, edit placed in @transects {
    reply = rates_of(name)
    seen = placed.line.crossings(@shores)
    if placed.served is some(earlier) and earlier.seen == seen {
      expect reply.body == earlier.body
    } else {
      expect time.parse(reply.text_at("computed_at")) is some(at) and began <= at <= ended
    }

    placed.served = Served { seen, body: reply.body }
  }
}

// The sheet comes first, so it's what works out any rates that weren't kept.
fn Coast.expect_agreement(edit self) {
  began = Clock.now()
  sheet = exported()
  ended = Clock.now()
  wait(1s)

  @expect_same_transects_and_casts()
  @expect_reports("", @shores, sheet)
  @expect_kept_rates(began, ended)
}

fn Coast.expect_agreement_in(self, window: Window) {
  @expect_reports(window.query(), window.uploads(@shores), exported(window.query()))
}

test "the server agrees with a plain model" (
  initial: [Shore; 3],
  third: Transect,
  actions: Actions,
  window: Window,
) {
  set_time_limit(120s)
  with_server(() => {
    var coast = Coast {}
    put_points([(0, 0), (4 * square, 0)])
    coast.act(:add_transect(:plain(0), Transect { from_x: 1, to: (1, 8) }))
    coast.act(:add_cast(0, Cast { spacing: 3, length: 7 }))
    for slot, detail in [Detail.plain, :fine, :finest] {
      coast.act(:upload(slot, initial[slot], Drawing { detail, is_reversed: false }))
    }

    coast.act(:add_transect(:plain(1), Transect { from_x: 4, to: (0, 8) }))
    coast.act(:add_transect(:plain(2), third))
    coast.act(:add_cast(1, Cast { spacing: 5, length: 9 }))
    coast.expect_agreement()
    coast.expect_agreement_in(window)

    for action in actions {
      coast.act(action)
      coast.expect_agreement_in(window)  // First, so that any rates that it kept would be noticed.
      coast.expect_agreement()
    }
  })
}

// Seven shores and three dates, so that most transects have several crossings on one.
test "rates follow the model, whatever the shorelines' names and order" (shores: [Shore; 7]) {
  set_time_limit(120s)
  with_server(() => {
    _ = put_baseline()
    for x in 0..=4 { _ = put_line("t{x}", x * square, 0, 2 * square, 9 * square) }

    var served = List<Text>()
    for order in [shores[..], shores.reversed()[..]] {
      for i, it in order {
        _ = upload("s{i}", date_of(it.period), it.file(plainly), it.doubt)
      }

      served.push(
        List
          .filled_by(5, x => {
            seen = Transect { from_x: x, to: (2, 9) }.crossings(shores.map(it => some(it)))
            checked_rates(rates_of("t{x}"), seen)
          })
          .join("; ")
      )
    }

    expect served[0] == served[1]
  })
}
