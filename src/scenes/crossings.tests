// Which crossings are listed, and which of them count toward the rates.
import server/scenarios { anonymous }
import /src/main { with_server }
import ./client {
  correct, crossings, exported, put_baseline, put_line, put_transect, rates_of, rates_text, shore,
  upload,
}
import ./coasts { place_t, survey, survey_t }

with scenarios

test "a crossing is found, whether the shoreline or the transect comes first" {
  with_server(() => {
    _ = put_baseline()
    _ = put_line("before", 100, 0, 700, 800)
    _ = upload("s", "2000-01-01", shore(333), 25)
    _ = put_line("after", 100, 0, 700, 800)
    for name in ["before", "after"] {
      expect anonymous().get("/transects/{name}/crossings").json_at("crossings")
        == `[{"shoreline":"s","date":"2000-01-01","uncertainty_cm":25,"x":349.75,"y":333.00,"distance_cm":416.25}]`
    }
  })
}

test "crossings are listed by date, and follow their shorelines and transects" {
  with_server(() => {
    _ = put_baseline()
    _ = put_transect("a", 100)
    _ = put_transect("ab", 900)
    _ = upload("new", "2004-01-01", shore(600))
    _ = upload("old", "2000-01-01", shore(500, 0, 200))
    expect crossings("a") == ["old 500.00", "new 600.00"] and crossings("ab") == ["new 600.00"]

    _ = upload("old", "2000-01-01", shore(400, 800, 1000))
    expect crossings("a") == ["new 600.00"] and crossings("ab") == ["old 400.00", "new 600.00"]

    _ = anonymous().delete("/transects/a")
    expect anonymous().get("/transects/a/crossings").status() == 404
    _ = put_line("a", 100, 0, 100, 599)
    expect crossings("a").is_empty()

    _ = anonymous().delete("/shorelines/new")
    expect crossings("ab") == ["old 400.00"]
  })
}

test "a transect has no rate until it has two crossings" {
  with_server(() => {
    expect rates_of("a").status() == 404
    _ = put_baseline()
    _ = put_transect("a", 100)
    expect rates_of("a").json_at("rates") == "null"
    _ = upload("old", "2000-01-01", shore(500))
    expect rates_of("a").json_at("rates") == "null" and rates_of("a").int_at("crossing_count") == 1
    _ = upload("new", "2004-01-01", shore(400))
    expect rates_of("a").json_at("rates")
      == `{"earliest":"2000-01-01","latest":"2004-01-01","end_point_cm_per_year":-25.00,"weighted_cm_per_year":-25.00}`
    _ = anonymous().delete("/shorelines/old")
    expect rates_of("a").json_at("rates") == "null"
  })
}

test "an island doesn't make a still shore retreat, and is still listed" {
  with_server(() => {
    place_t()
    survey("a", 2000, 5000)
    survey("b", 2000, 100)
    survey("c", 2020, 100)
    survey("d", 2020, 5000)
    expect rates_text("t") == "4 2000-06-01 2020-06-01 0.00 0.00"
    expect crossings("t") == ["a 5000.00", "b 100.00", "c 100.00", "d 5000.00"]
    expect exported()[1..] == [
      "t,4,2000-06-01,2020-06-01,0.00,0.00,a,2000-06-01,100,5000.00,5000.00,5000.00",
      "t,4,2000-06-01,2020-06-01,0.00,0.00,b,2000-06-01,100,5000.00,100.00,100.00",
      "t,4,2000-06-01,2020-06-01,0.00,0.00,c,2020-06-01,100,5000.00,100.00,100.00",
      "t,4,2000-06-01,2020-06-01,0.00,0.00,d,2020-06-01,100,5000.00,5000.00,5000.00",
    ]
  })
}

test "an island in one survey counts only if there's nothing nearer, however sure it is" {
  with_server(() => {
    place_t()
    survey("b", 2000, 100)
    survey("c", 2020, 100)
    survey("d", 2020, 5000, 50)
    expect rates_text("t") == "3 2000-06-01 2020-06-01 0.00 0.00"
    _ = anonymous().delete("/shorelines/c")
    expect rates_text("t") == "2 2000-06-01 2020-06-01 245.00 245.00"
  })
}

test "an island that's dated a day after its mainland counts, until its date is corrected" {
  with_server(() => {
    survey_t()
    survey("b", 2020, 4000)
    _ = upload("island", "2020-06-02", shore(8000))
    expect rates_text("t") == "3 2000-06-01 2020-06-02 199.97 100.01"
    _ = correct("island", `{"date":"2020-06-01"}`)
    expect rates_text("t") == "3 2000-06-01 2020-06-01 0.00 0.00"
  })
}

test "of two shorelines at one place on one date, just the less uncertain counts" {
  with_server(() => {
    survey_t()
    survey("b", 2004, 3000, 200)
    survey("c", 2004, 3000, 50)
    survey("d", 2020, 3600)
    expect rates_text("t") == "4 2000-06-01 2020-06-01 -20.00 9.68"
    _ = anonymous().delete("/shorelines/c")
    expect rates_text("t") == "3 2000-06-01 2020-06-01 -20.00 -14.10"
  })
}
