// These tests run the real server on a simulated network, disk and clock.
import csv
import json
import tasks
import server/scenarios {
  Reply, anonymous, count_files_containing, kill, move_clock, power_loss, start, wait,
}

with scenarios

fn with_server(scenario: fn()) { scenarios.run(main, scenario) }

// The tests' coast runs along the x axis, with the sea toward positive y.
const straight_baseline = `{"points":[{"x":0,"y":0},{"x":10000,"y":0}]}`

fn put_baseline(body: Str = straight_baseline) -> Reply { anonymous().put("/baseline", body) }

test "the baseline survives a crash" {
  with_server(() => {
    expect anonymous().get("/baseline").status() == 404
    expect put_baseline().status() == 204
    kill()
    start([])
    expect anonymous().get("/baseline").body == straight_baseline
  })
}

test "a baseline needs two points, in whole centimetres and in range" {
  with_server(() => {
    for points in [
      `[{"x":0,"y":0}]`,
      `[{"x":0,"y":0},{"x":0.5,"y":0}]`,
      `[{"x":0,"y":0},{"x":10000000001,"y":0}]`,
    ] {
      expect put_baseline("\{\"points\":{points}}").status() == 400
    }

    expect anonymous().get("/baseline").status() == 404
  })
}

fn put_line(name: Str, start_x: Int, start_y: Int, end_x: Int, end_y: Int) -> Reply {
  body = json
    .object()
    .object("start", json.object().put("x", start_x).put("y", start_y))
    .object("end", json.object().put("x", end_x).put("y", end_y))
  anonymous().put("/transects/{name}", body.finish())
}

// Casts a transect 10 m straight out to sea.
fn put_transect(name: Str, x: Int) -> Reply { put_line(name, x, 0, x, 1000) }

test "a transect starts on the baseline, and has a length" {
  with_server(() => {
    expect put_transect("a", 100).text_at("error") == "no_baseline"
    _ = put_baseline()
    expect put_line("a", 100, 2, 100, 1000).text_at("error") == "off_baseline"
    expect put_line("a", 100, 0, 100, 0).status() == 400
    expect put_line("a", 100, 0, 100, 10_000_001).status() == 400
    expect anonymous().get("/transects/a").status() == 404
    expect put_line("a", 100, 1, 300, 1000).status() == 201
    expect anonymous().get("/transects/a").json_at("end") == `{"x":300,"y":1000}`
  })
}

test "a transect can be sent again, but not moved" {
  with_server(() => {
    _ = put_baseline()
    expect put_transect("a", 100).status() == 201
    expect put_transect("a", 100).status() == 200
    expect put_transect("a", 200).text_at("error") == "name_taken"
    expect anonymous().delete("/transects/a").status() == 204
    expect anonymous().delete("/transects/a").status() == 404
    expect put_transect("a", 200).status() == 201
  })
}

test "transects are listed by name, a page at a time" {
  with_server(() => {
    _ = put_baseline()
    for name in ["c", "a", "b"] { _ = put_transect(name, 100) }
    first = anonymous().get("/transects?limit=2")
    expect first.text_at("transects.0.name") == "a" and first.int_at("transects.size") == 2
    second = anonymous().get("/transects?limit=2&from={first.text_at("next")}")
    expect second.text_at("transects.0.name") == "c" and second.json_at("next") == "null"
  })
}

const moved_baseline = `{"points":[{"x":0,"y":50},{"x":10000,"y":50}]}`

test "the baseline is fixed while it has a transect" {
  with_server(() => {
    _ = put_baseline()
    _ = put_transect("a", 100)
    expect put_baseline(moved_baseline).text_at("error") == "baseline_fixed"
    expect put_baseline().status() == 204
    _ = anonymous().delete("/transects/a")
    expect put_baseline(moved_baseline).status() == 204
  })
}

test "when one caller moves the baseline as another casts from it, only one succeeds" {
  with_server(() => {
    _ = put_baseline()
    statuses = simulate(only: [], () => tasks.map_index(2, i => {
      if i == 0 { put_baseline(moved_baseline).status() } else { put_transect("a", 100).status() }
    }))

    expect statuses == [204, 422] or statuses == [409, 201]
  })
}

fn upload(name: Str, date: Str, file: Str, uncertainty_cm: Int = 100) -> Reply {
  anonymous().put("/shorelines/{name}?date={date}&uncertainty_cm={uncertainty_cm}", file, :text)
}

// The file for a straight shore that's y from the baseline.
fn shore(y: Int, from_x: Int = 0, to_x: Int = 10_000) -> Text { "x,y\n{from_x},{y}\n{to_x},{y}\n" }

test "a shoreline's file is kept as it was sent, until it's replaced or removed" {
  with_server(() => {
    expect upload("s", "2000-01-01", shore(500)).status() == 201
    power_loss()
    start([])
    expect anonymous().get("/shorelines/s/trace").body == shore(500)
    expect anonymous().get("/shorelines").text_at("shorelines.0.date") == "2000-01-01"

    expect upload("s", "2001-01-01", shore(600), 30).status() == 200
    expect anonymous().get("/shorelines/s/trace").body == shore(600)
    expect anonymous().get("/shorelines/s").int_at("uncertainty_cm") == 30

    expect anonymous().delete("/shorelines/s").status() == 204
    expect anonymous().delete("/shorelines/s").status() == 404
    expect anonymous().get("/shorelines/s/trace").status() == 404
    wait(1m)
    expect count_files_containing("x,y\n") == 0
  })
}

test "a bad upload is refused, and leaves the old shoreline" {
  with_server(() => {
    _ = upload("s", "2000-01-01", shore(500))
    expect upload("s", "2001-02-30", shore(600)).status() == 400
    expect upload("s", "2001-01-01", shore(600), 0).status() == 400
    expect anonymous().put("/shorelines/s", shore(600), :text).status() == 400
    refusal = upload("s", "2001-01-01", "x,y\n1,2\n3,4.5\n")
    expect refusal.status() == 400 and refusal.contains("line 3")
    expect anonymous().get("/shorelines/s/trace").body == shore(500)
  })
}

// Returns each crossing's shoreline and distance, in the order that they're listed.
fn crossings(transect: Str) -> List<Text> {
  reply = anonymous().get("/transects/{transect}/crossings")
  List.filled_by(reply.int_at("crossings.size"), i => {
    "{reply.text_at("crossings.{i}.shoreline")} {reply.json_at("crossings.{i}.distance_cm")}"
  })
}

test "a crossing is found, whether the shoreline or the transect comes first" {
  with_server(() => {
    _ = put_baseline()
    _ = put_line("before", 100, 0, 700, 800)
    _ = upload("s", "2000-01-01", shore(333), 25)
    _ = put_line("after", 100, 0, 700, 800)
    for name in ["before", "after"] {
      expect anonymous().get("/transects/{name}/crossings").json_at("crossings")
        == `[{"shoreline":"s","date":"2000-01-01","uncertainty_cm":25,"x":349.75,"y":333.00,"distance_cm":416.25}]`
    }
  })
}

test "crossings are listed by date, and follow their shorelines and transects" {
  with_server(() => {
    _ = put_baseline()
    _ = put_transect("a", 100)
    _ = put_transect("ab", 900)
    _ = upload("new", "2004-01-01", shore(600))
    _ = upload("old", "2000-01-01", shore(500, 0, 200))
    expect crossings("a") == ["old 500.00", "new 600.00"] and crossings("ab") == ["new 600.00"]

    _ = upload("old", "2000-01-01", shore(400, 800, 1000))
    expect crossings("a") == ["new 600.00"] and crossings("ab") == ["old 400.00", "new 600.00"]

    _ = anonymous().delete("/transects/a")
    expect anonymous().get("/transects/a/crossings").status() == 404
    _ = put_line("a", 100, 0, 100, 599)
    expect crossings("a").is_empty()

    _ = anonymous().delete("/shorelines/new")
    expect crossings("ab") == ["old 400.00"]
  })
}

test "whatever fails, a correction is saved whole or not at all" {
  with_server(() => {
    _ = put_baseline()
    _ = put_transect("a", 100)
    _ = upload("s", "2000-01-01", shore(500))
    reply = simulate(() => upload("s", "2001-01-01", shore(600)))

    is_corrected = anonymous().get("/shorelines/s").text_at("date") == "2001-01-01"
    y = if is_corrected { 600 } else { 500 }
    expect is_corrected or reply.end is not :status(200)
    expect anonymous().get("/shorelines/s/trace").body == shore(y)
    expect crossings("a") == ["s {y}.00"]
  })
}

fn rates_of(transect: Str) -> Reply { anonymous().get("/transects/{transect}/rates") }

fn end_point_rate(transect: Str) -> Text {
  rates_of(transect).json_at("rates.end_point_cm_per_year")
}

test "a transect has no rate until it has two crossings" {
  with_server(() => {
    expect rates_of("a").status() == 404
    _ = put_baseline()
    _ = put_transect("a", 100)
    expect rates_of("a").json_at("rates") == "null"
    _ = upload("old", "2000-01-01", shore(500))
    expect rates_of("a").json_at("rates") == "null" and rates_of("a").int_at("crossing_count") == 1
    _ = upload("new", "2004-01-01", shore(400))
    expect rates_of("a").json_at("rates")
      == `{"earliest":"2000-01-01","latest":"2004-01-01","end_point_cm_per_year":-25.00,"weighted_cm_per_year":-25.00}`
    _ = anonymous().delete("/shorelines/old")
    expect rates_of("a").json_at("rates") == "null"
  })
}

// Two transects, which both advance by 25 cm a year.
fn survey_coast() {
  _ = put_baseline()
  _ = put_transect("west", 100)
  _ = put_transect("east", 900)
  _ = upload("old", "2000-01-01", shore(500))
  _ = upload("new", "2004-01-01", shore(600))
}

test "rates are kept until a shoreline that crosses their transect changes" {
  with_server(() => {
    survey_coast()
    kept = rates_of("east").body
    expect end_point_rate("west") == "25.00"
    move_clock(400 * 24h)

    _ = upload("cove", "2008-01-01", shore(900, 0, 200))
    expect end_point_rate("west") == "50.00" and rates_of("east").body == kept
    _ = upload("cove", "2008-01-01", shore(100, 0, 200))
    expect end_point_rate("west") == "-50.00" and rates_of("east").body == kept
    _ = anonymous().delete("/shorelines/cove")
    expect end_point_rate("west") == "25.00" and rates_of("east").body == kept

    // It no longer crosses "east", and that's a change to "east" too.
    _ = upload("new", "2004-01-01", shore(600, 0, 200))
    expect rates_of("east").json_at("rates") == "null"
  })
}

test "a correction that leaves a crossing where it was leaves the kept rates" {
  with_server(() => {
    _ = put_baseline()
    _ = put_line("a", 500, 0, 500, 9000)
    _ = upload("old", "2000-01-01", shore(4000, 0, 1000))
    _ = upload("new", "2004-01-01", shore(5000))
    kept = rates_of("a").body
    wait(1m)

    // A longer segment, a slanting one, a corner, and one that runs along the transect.
    for file in [
      shore(4000, 0, 2000),
      "x,y\n700,4600\n400,3700\n",
      "x,y\n0,0\n500,4000\n0,9000\n",
      "x,y\n500,4000\n500,4500\n",
    ] {
      expect upload("old", "2000-01-01", file).status() == 200
      expect rates_of("a").body == kept
    }

    // A move is a change, even if it's too small to show.
    _ = upload("old", "2000-01-01", "x,y\n499,4000\n10000,4001\n")
    expect crossings("a") == ["old 4000.00", "new 5000.00"] and rates_of("a").body != kept
  })
}

test "a transect that takes a removed one's name doesn't get its rates" {
  with_server(() => {
    survey_coast()
    expect end_point_rate("west") == "25.00"
    _ = anonymous().delete("/transects/west")
    _ = put_line("west", 100, 0, 700, 800)
    expect end_point_rate("west") == "31.25"
  })
}

test "callers who upload, cast and read at once leave no rate out of date" {
  with_server(() => {
    survey_coast()
    _ = simulate(only: [], () => tasks.map_index(4, i => match i {
      0 => expect upload("newest", "2008-01-01", shore(900)).status() == 201
      1 => expect upload("old", "2000-01-01", shore(100)).status() == 200
      2 => expect put_transect("middle", 500).status() == 201
      else => for _ in 0..3 {
        expect end_point_rate("west") is "25.00" | "50.00" | "125.00" | "100.00"
      }
    }))

    for name in ["west", "middle", "east"] { expect end_point_rate(name) == "100.00" }
  })
}

fn correct(name: Str, body: Str) -> Reply { anonymous().patch("/shorelines/{name}", body) }

test "a shoreline's date or uncertainty can be corrected without its file" {
  with_server(() => {
    survey_coast()
    expect end_point_rate("west") == "25.00"
    expect correct("new", `{"date":"2008-01-01"}`).int_at("uncertainty_cm") == 100
    expect end_point_rate("west") == "12.50"

    _ = upload("middle", "2004-01-01", shore(900))
    expect rates_of("west").json_at("rates.weighted_cm_per_year") == "12.50"
    expect correct("new", `{"uncertainty_cm":10000000}`).text_at("date") == "2008-01-01"
    expect rates_of("west").json_at("rates.weighted_cm_per_year") == "100.00"

    expect correct("new", `{"uncertainty_cm":0}`).status() == 400
    expect correct("new", `{"date":null}`).status() == 400
    expect correct("missing", `{"date":"2008-01-01"}`).status() == 404
    expect anonymous().get("/shorelines/new/trace").body == shore(600)
  })
}

// Returns the sheet's rows, each with its cells joined by commas.
fn exported() -> List<Text> {
  csv.rows(anonymous().get("/rates.csv").body, ',').map(row => row.join(","))
}

test "the sheet has every transect's crossings and rates, and blanks where there's no rate" {
  with_server(() => {
    empty = anonymous().get("/rates.csv")
    expect empty.header("content-type") == "text/csv; charset=utf-8"
    expect empty.header("content-disposition").contains("rates.csv")
    expect empty.body.starts_with("\u{feff}transect,") and exported().size == 1

    survey_coast()
    _ = put_line("short", 500, 0, 500, 550)
    _ = put_line("=dry", 500, 0, 500, 50)
    _ = upload("cove", "2002-01-01", shore(900, 0, 200), 40)
    expect exported() == [
      "transect,crossing_count,earliest,latest,end_point_cm_per_year,weighted_cm_per_year,shoreline,date,uncertainty_cm,x,y,distance_cm",
      "'=dry,0,,,,,,,,,,",
      "east,2,2000-01-01,2004-01-01,25.00,25.00,old,2000-01-01,100,900.00,500.00,500.00",
      "east,2,2000-01-01,2004-01-01,25.00,25.00,new,2004-01-01,100,900.00,600.00,600.00",
      "short,1,,,,,old,2000-01-01,100,500.00,500.00,500.00",
      "west,3,2000-01-01,2004-01-01,25.00,25.09,old,2000-01-01,100,100.00,500.00,500.00",
      "west,3,2000-01-01,2004-01-01,25.00,25.09,cove,2002-01-01,40,100.00,900.00,900.00",
      "west,3,2000-01-01,2004-01-01,25.00,25.09,new,2004-01-01,100,100.00,600.00,600.00",
    ]
  })
}

// A plain model, which shares no code with the server. Its shores are on a small grid, so they
// often touch a transect at a corner, run along it, or share a date.
type Slot = Int where 0 <= it <= 2
type Across = Int where 0 <= it <= 4
type Offshore = Int where 0 <= it <= 9
type Corners = List<(Across, Offshore)> where 2 <= it.size <= 4
type Doubt = Int where 1 <= it <= 3

data ModelShore { period: Slot, doubt: Doubt, path: Corners }

type Action =
  | upload(Slot, ModelShore)
  | redate(Slot, Slot)
  | remove(Slot)
  | cast(Slot, Across)
  | uncast(Slot)
  | crash

type Actions = List<Action> where it.size <= 10

// The model's transects run straight out from the baseline, this many centimetres.
const model_reach = 8.0

fn ModelShore.distance(self, x: Int) -> F64? {
  var heights = List<F64>()
  for i in 1..@path.size {
    ((x1, y1), (x2, y2)) = (@path[i - 1], @path[i])
    if x1 == x and x2 == x {
      heights.push(F64(min(y1, y2)))
    } else if min(x1, x2) <= x <= max(x1, x2) {
      heights.push(F64(y1) + F64((y2 - y1) * (x - x1)) / F64(x2 - x1))
    }
  }

  heights.filter(y => y <= model_reach).min_by(y => y)
}

// Periods are four years apart, which is a whole number of average years.
fn date_of(period: Slot) -> Text { "{2000 + 4 * period}-01-01" }

data Seen { years: F64, distance: F64, doubt: Int }

// `seen` is in order of name. Returns the end-point rate and the weighted one.
fn model_rates(seen: [Seen]) -> (F64, F64)? {
  var first = try seen.first(), last = first, rise = 0.0, run = 0.0
  for a in seen {
    if a.years < first.years or (a.years == first.years and a.doubt < first.doubt) { first = a }
    if a.years > last.years or (a.years == last.years and a.doubt < last.doubt) { last = a }
    for b in seen {
      weight = (b.years - a.years) / F64(a.doubt * b.doubt).powi(2)
      rise += weight * (b.distance - a.distance)
      run += weight * (b.years - a.years)
    }
  }

  if first.years == last.years { return none }
  ((last.distance - first.distance) / (last.years - first.years), rise / run)
}

fn rounds_to(value: F64, reported: Str) -> Bool {
  reported.to_float() is some(number) and (number - value).abs() <= 0.005_000_1
}

fn expect_agreement(transect: Slot, x: Int, shores: [ModelShore?]) {
  seen = shores.filter_map(it => {
    found = try it
    Seen { years: F64(4 * found.period), distance: try found.distance(x), doubt: found.doubt }
  })

  reply = rates_of("t{transect}")
  expect reply.int_at("crossing_count") == seen.size
  match model_rates(seen) {
    some((end_point, weighted)) => {
      expect rounds_to(end_point, reply.json_at("rates.end_point_cm_per_year"))
      expect rounds_to(weighted, reply.json_at("rates.weighted_cm_per_year"))
    }
    none => expect reply.json_at("rates") == "null"
  }
}

fn upload_model(slot: Int, it: ModelShore) {
  file = "x,y\n" + it.path.map(((x, y)) => "{x},{y}\n").join("")
  expect upload("s{slot}", date_of(it.period), file, it.doubt).status() is 200 | 201
}

test "the server agrees with a plain model" (initial: [ModelShore; 3], actions: Actions) {
  with_server(() => {
    var shores: List<ModelShore?> = initial.map(it => some(it))
    var transects: List<Int?> = [1, 2, none]
    _ = put_baseline()
    _ = put_line("t0", 1, 0, 1, 8)
    for slot, it in initial { upload_model(slot, it) }
    _ = put_line("t1", 2, 0, 2, 8)

    for action in actions {
      match action {
        :upload(slot, it) => {
          upload_model(slot, it)
          shores[slot] = it
        }
        :redate(slot, period) => {
          _ = correct("s{slot}", json.object().put("date", date_of(period)).finish())
          if edit shores[slot] is some(it) { it.period = period }
        }
        :remove(slot) => {
          _ = anonymous().delete("/shorelines/s{slot}")
          shores[slot] = none
        }
        :cast(slot, x) => {
          _ = put_line("t{slot}", x, 0, x, 8)
          transects[slot] = transects[slot] else x
        }
        :uncast(slot) => {
          _ = anonymous().delete("/transects/t{slot}")
          transects[slot] = none
        }
        :crash => {
          kill()
          start([])
        }
      }

      for slot, transect in transects {
        match transect {
          some(x) => expect_agreement(slot, x, shores)
          none => expect rates_of("t{slot}").status() == 404
        }
      }
    }
  })
}
