// The calls that several subjects' scenes make, and the readers of their replies.
import csv
import json
import server/scenarios { Reply, TestClient, anonymous, count_files_containing, wait }

// The tests' coast runs along the x axis, with the sea toward positive y.
pub const straight_baseline = `{"points":[{"x":0,"y":0},{"x":10000,"y":0}]}`

pub const moved_baseline = `{"points":[{"x":0,"y":50},{"x":10000,"y":50}]}`

pub fn put_baseline(body: Str = straight_baseline) -> Reply { anonymous().put("/baseline", body) }

pub fn put_points(points: [(Int, Int)]) {
  listed = points.map(((x, y)) => json.object().put("x", x).put("y", y).finish())
  expect put_baseline("\{\"points\":[{listed.join(",")}]}").status() == 204
}

pub fn put_line(name: Str, start_x: Int, start_y: Int, end_x: Int, end_y: Int) -> Reply {
  body = json
    .object()
    .object("start", json.object().put("x", start_x).put("y", start_y))
    .object("end", json.object().put("x", end_x).put("y", end_y))
  anonymous().put("/transects/{name}", body.finish())
}

// Adds a transect that runs 10 m straight out to sea.
pub fn put_transect(name: Str, x: Int) -> Reply { put_line(name, x, 0, x, 1000) }

pub fn put_cast(name: Str, spacing_cm: Int, length_cm: Int = 9000, side: Str = "left") -> Reply {
  body = json.object().put("spacing_cm", spacing_cm).put("length_cm", length_cm).put("side", side)
  anonymous().put("/casts/{name}", body.finish())
}

pub const north_settings = `{"spacing_cm":5000,"length_cm":9000,"side":"left"}`

// On the straight baseline, it has transects at 0, 5000 and 10000.
pub fn cast_north(by: TestClient = anonymous()) -> Reply { by.put("/casts/north", north_settings) }

pub fn count_in_cast(cast: Str) -> Int { anonymous().get("/casts/{cast}").int_at("transect_count") }

// The file for a straight shore that's y from the baseline.
pub fn shore(y: Int, from_x: Int = 0, to_x: Int = 10_000) -> Text {
  "x,y\n{from_x},{y}\n{to_x},{y}\n"
}

pub fn upload(
  name: Str,
  date: Str,
  file: Str,
  uncertainty_cm: Int = 100,
  by: TestClient = anonymous(),
) -> Reply {
  by.put("/shorelines/{name}?date={date}&uncertainty_cm={uncertainty_cm}", file, :text)
}

pub fn correct(name: Str, body: Str) -> Reply { anonymous().patch("/shorelines/{name}", body) }

pub fn saved_date(name: Str) -> Text { anonymous().get("/shorelines/{name}").text_at("date") }

pub fn with_key(key: Str) -> TestClient { anonymous().with_header("idempotency-key", key) }

pub fn if_free(client: TestClient = anonymous()) -> TestClient {
  client.with_header("If-None-Match", "*")
}

// Returns the names on a page of "casts", "shorelines" or "transects", and its `next`.
pub fn page_of(kind: Str, query: Str) -> (List<Text>, Text?) {
  reply = anonymous().get("/{kind}?{query}")
  names = List.filled_by(reply.int_at("{kind}.size"), i => reply.text_at("{kind}.{i}.name"))
  (names, if reply.json_at("next") == "null" { none } else { reply.text_at("next") })
}

// Returns the names on a list's first page.
pub fn names_of(kind: Str) -> List<Text> { page_of(kind, "").0 }

// Returns each crossing's shoreline and distance, in the order that they're listed.
pub fn crossings(transect: Str, query: Str = "") -> List<Text> {
  reply = anonymous().get("/transects/{transect}/crossings{query}")
  List.filled_by(reply.int_at("crossings.size"), i => {
    "{reply.text_at("crossings.{i}.shoreline")} {reply.json_at("crossings.{i}.distance_cm")}"
  })
}

pub fn rates_of(transect: Str, query: Str = "") -> Reply {
  anonymous().get("/transects/{transect}/rates{query}")
}

pub fn end_point_rate(transect: Str) -> Text {
  rates_of(transect).json_at("rates.end_point_cm_per_year")
}

// Returns the transect's count of crossings, and then its dates and both rates if it has any.
pub fn rates_text(transect: Str, query: Str = "") -> Text {
  reply = rates_of(transect, query)
  count = reply.int_at("crossing_count")
  if reply.json_at("rates") == "null" { return "{count}" }
  dates = ["earliest", "latest"].map(field => reply.text_at("rates.{field}"))
  rates = ["end_point", "weighted"].map(kind => reply.json_at("rates.{kind}_cm_per_year"))
  "{count} {dates.join(" ")} {rates.join(" ")}"
}

// Returns the sheet's rows, each with its cells joined by commas.
pub fn rows_at(path: Str) -> List<Text> {
  csv.rows(anonymous().get(path).body, ',').map(row => row.join(","))
}

pub fn exported(query: Str = "") -> List<Text> { rows_at("/rates.csv{query}") }

// Returns the rows below the header.
pub fn cast_sheet(cast: Str, query: Str = "") -> List<Text> {
  copy rows_at("/casts/{cast}/rates.csv{query}")[1..]
}

// The shorelines, their files, the casts, the crossings and the kept rates, a minute from now.
pub fn everything() -> List<Text> {
  wait(1m)
  paths = ["/shorelines", "/shorelines/new/trace", "/casts", "/rates.csv", "/transects/west/rates"]
  paths.map(path => anonymous().get(path).body) + ["{count_files_containing("x,y\n")} files"]
}

pub fn expect_refusal(reply: Reply, status: Int, code: Str, saying: Str = "") {
  expect reply.status() == status and reply.text_at("error") == code
  expect reply.text_at("message").contains(saying)
}

pub fn expect_bad_parameter(reply: Reply, name: Str) {
  expect_refusal(reply, 400, "bad_request", "{name}: ")
  expect reply.text_at("field") == name
}

pub fn expect_repeat_of(first: Reply, repeat: Reply) {
  expect repeat.status() == first.status() and repeat.body == first.body
}
