// Crossings, rates and sheets for a span of dates.
import tasks
import time
import server/scenarios { anonymous, wait }
import /src/main { with_server }
import ./client {
  cast_north, cast_sheet, correct, crossings, expect_bad_parameter, exported, names_of,
  put_baseline, put_cast, put_line, put_points, rates_of, rates_text, rows_at, shore, upload,
}
import ./model { Shore, Window, date_of, plainly, square }

with scenarios

// A beach that grew until 1980, and has lost ground since.
fn survey_sixty_years() {
  _ = put_baseline()
  _ = cast_north()
  _ = upload("a", "1960-06-01", shore(4000))
  _ = upload("b", "1980-06-01", shore(5000))
  _ = upload("c", "2000-06-01", shore(4600))
  _ = upload("d", "2020-06-01", shore(3400), 50)
}

test "a span's rates use only the shorelines that are dated inside it" {
  with_server(() => {
    survey_sixty_years()
    expect rates_text("north-00001", "?since=1980-06-01") == "3 1980-06-01 2020-06-01 -40.00 -42.86"
    expect rates_text("north-00001", "?until=2000-06-01") == "3 1960-06-01 2000-06-01 15.00 15.00"
    expect rates_text("north-00001", "?since=1980-06-02&until=2030-01-01")
      == "2 2000-06-01 2020-06-01 -60.00 -60.00"
    expect rates_text("north-00001", "?until=2000-05-31") == "2 1960-06-01 1980-06-01 50.00 50.00"
    expect rates_text("north-00001") == "4 1960-06-01 2020-06-01 -10.00 -18.55"
    expect rates_text("north-00001", "?since=0001-01-01&until=9999-12-31")
      == rates_text("north-00001")
  })
}

test "a span lists its own crossings, and has no rate unless they have two dates" {
  with_server(() => {
    survey_sixty_years()
    one_day = "?since=1980-06-01&until=1980-06-01"
    expect crossings("north-00002", one_day) == ["b 5000.00"]
    expect rates_text("north-00001", one_day) == "1"

    _ = upload("bar", "1980-06-01", shore(7000))
    expect crossings("north-00002", one_day) == ["b 5000.00", "bar 7000.00"]
    expect rates_text("north-00001", one_day) == "2"

    for empty in ["?until=1960-05-31", "?since=1980-06-02&until=2000-05-31", "?since=2020-06-02"] {
      expect crossings("north-00002", empty).is_empty()
      expect rates_text("north-00001", empty) == "0"
    }
  })
}

test "a span's rates are never kept, and leave the kept ones alone" {
  with_server(() => {
    survey_sixty_years()
    recent = "?since=2000-01-01"
    expect rates_text("north-00001", recent) == "2 2000-06-01 2020-06-01 -60.00 -60.00"
    expect rates_text("north-00001") == "4 1960-06-01 2020-06-01 -10.00 -18.55"
    kept = rates_of("north-00001").body
    wait(1m)

    asked = Clock.now()
    expect time.parse(rates_of("north-00001", recent).text_at("computed_at")) is some(at)
      and at >= asked
    expect rates_of("north-00001").body == kept
    expect rates_of("north-00001", "?&").body == kept

    // A corrected date takes a shoreline into the span or out of it.
    _ = correct("b", `{"date":"2000-06-01"}`)
    _ = correct("c", `{"date":"1999-12-31"}`)
    expect rates_text("north-00001", recent) == "2 2000-06-01 2020-06-01 -80.00 -80.00"
  })
}

test "a bad span gets 400 that names the parameter, and a good one finds nothing that's unknown" {
  path = each(
    "/transects/north-00001/rates",
    "/transects/north-00001/crossings",
    "/rates.csv",
    "/casts/north/rates.csv",
  )
  with_server(() => {
    survey_sixty_years()
    unknown = path.replace("north", "south")
    for (query, field) in [
      ("since=1980", "since"),
      ("since=", "since"),
      ("since", "since"),
      ("since=1980-6-1", "since"),
      ("since=1980-06-01T00:00:00Z", "since"),
      ("since=%ff", "since"),
      ("since=1980-06-01&since=1980-06-01", "since"),
      ("since=&since=1980-06-01", "since"),
      ("since=2000-01-02&until=2000-01-01", "since"),
      ("until=2001-02-29", "until"),
      ("since=1980-06-01&until=", "until"),
      ("until=1980-06-01&until=2000-06-01", "until"),
    ] {
      for refusal in [anonymous().get("{path}?{query}"), anonymous().get("{unknown}?{query}")] {
        expect_bad_parameter(refusal, field)
        expect not refusal.contains("crossing_count")
      }
    }

    if unknown != path {
      expect anonymous().get("{unknown}?since=1980-06-01").status() == 404
    }
  })
}

test "a cast's sheet for a span keeps its columns and every transect" {
  with_server(() => {
    survey_sixty_years()
    expect rows_at("/casts/north/rates.csv?since=1960-01-01&until=1999-12-31") == [
      rows_at("/casts/north/rates.csv")[0],
      "north-00001,0,0,0,0,9000,2,1960-06-01,1980-06-01,50.00,50.00",
      "north-00002,5000,5000,0,5000,9000,2,1960-06-01,1980-06-01,50.00,50.00",
      "north-00003,10000,10000,0,10000,9000,2,1960-06-01,1980-06-01,50.00,50.00",
    ]

    _ = upload("cove", "2024-06-01", shore(3000, 0, 200))
    expect cast_sheet("north", "?since=2021-01-01") == [
      "north-00001,0,0,0,0,9000,1,,,,",
      "north-00002,5000,5000,0,5000,9000,0,,,,",
      "north-00003,10000,10000,0,10000,9000,0,,,,",
    ]
  })
}

test "the sheet for a span has just its crossings, and keeps its columns and every transect" {
  with_server(() => {
    survey_sixty_years()
    expect exported("?since=2000-01-01") == [
      exported()[0],
      "north-00001,2,2000-06-01,2020-06-01,-60.00,-60.00,c,2000-06-01,100,0.00,4600.00,4600.00",
      "north-00001,2,2000-06-01,2020-06-01,-60.00,-60.00,d,2020-06-01,50,0.00,3400.00,3400.00",
      "north-00002,2,2000-06-01,2020-06-01,-60.00,-60.00,c,2000-06-01,100,5000.00,4600.00,4600.00",
      "north-00002,2,2000-06-01,2020-06-01,-60.00,-60.00,d,2020-06-01,50,5000.00,3400.00,3400.00",
      "north-00003,2,2000-06-01,2020-06-01,-60.00,-60.00,c,2000-06-01,100,10000.00,4600.00,4600.00",
      "north-00003,2,2000-06-01,2020-06-01,-60.00,-60.00,d,2020-06-01,50,10000.00,3400.00,3400.00",
    ]

    _ = upload("cove", "2024-06-01", shore(3000, 0, 200))
    expect exported("?since=2021-01-01")[1..] == [
      "north-00001,1,,,,,cove,2024-06-01,100,0.00,3000.00,3000.00",
      "north-00002,0,,,,,,,,,,",
      "north-00003,0,,,,,,,,,,",
    ]
  })
}

// What the four routes say, apart from when rates were worked out.
fn reports(query: Str) -> List<Text> {
  var said = exported(query) + cast_sheet("north", query)
  for name in names_of("transects") {
    said.push(anonymous().get("/transects/{name}/crossings{query}").body)
    said.extend(["crossing_count", "rates"].map(field => rates_of(name, query).json_at(field)))
  }

  said
}

test "a span's answers are those that are left once the other shorelines are removed" (
  shores: [Shore; 7],
  window: Window,
) {
  set_time_limit(120s)
  with_server(() => {
    put_points([(0, 0), (4 * square, 0)])
    expect put_cast("north", 2 * square, 9 * square).status() == 201
    expect put_line("slant", 0, 0, 4 * square, 9 * square).status() == 201
    for i, it in shores {
      expect upload("s{i}", date_of(it.period), it.file(plainly), it.doubt).status() == 201
    }

    for_span = reports(window.query())
    for i, it in window.uploads(shores.map(it => some(it))) {
      if it is none {
        expect anonymous().delete("/shorelines/s{i}").status() == 204
      }
    }

    expect reports("") == for_span
  })
}

test "callers who ask for different spans as a date is corrected each get their own, at one moment" {
  with_server(() => {
    survey_sixty_years()
    _ = simulate(only: [], () => tasks.map_index(4, i => match i {
      0 => expect correct("b", `{"date":"2000-06-01"}`).status() == 200
      1 => expect rates_text(
        "north-00001",
        "?until=1999-12-31",
      ) is "2 1960-06-01 1980-06-01 50.00 50.00" | "1"
      2 => expect rates_text("north-00001").starts_with("4 1960-06-01 2020-06-01 -10.00 ")
      else => expect exported("?since=2000-01-01")[1..].size is 6 | 9
    }))

    expect rates_text("north-00001", "?until=1999-12-31") == "1"
    expect rates_text("north-00001") == rates_text("north-00001", "?since=1960-06-01")
  })
}
