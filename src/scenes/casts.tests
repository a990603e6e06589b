// Making and removing casts.
import tasks
import server/scenarios { Reply, anonymous, kill, power_loss, start, wait }
import /src/main { with_server }
import ./client {
  cast_north, cast_sheet, count_in_cast, crossings, expect_refusal, expect_repeat_of,
  moved_baseline, names_of, north_settings, put_baseline, put_cast, put_line, put_points,
  put_transect, rates_of, rates_text, shore, upload, with_key,
}
import ./coasts { survey_coast }

with scenarios

fn line_of(transect: Str) -> List<Int> {
  reply = anonymous().get("/transects/{transect}")
  ["start.x", "start.y", "end.x", "end.y"].map(field => reply.int_at(field))
}

test "a cast makes its transects, and can be sent again but not changed" {
  with_server(() => {
    _ = put_baseline()
    expect anonymous().get("/casts/north").status() == 404
    first = cast_north()
    expect first.status() == 201
    expect first.body
      == `{"name":"north","spacing_cm":5000,"length_cm":9000,"side":"left","smoothing_cm":5000,"transect_count":3}`
    expect line_of("north-00001") == [0, 0, 0, 9000]
    expect line_of("north-00003") == [10000, 0, 10000, 9000]

    power_loss()
    start([])
    expect anonymous().get("/casts/north").body == first.body
    for body in [copy north_settings, north_settings.replace("}", `,"smoothing_cm":5000}`)] {
      again = anonymous().put("/casts/north", body)
      expect again.status() == 200 and again.body == first.body
    }

    expect_refusal(put_cast("north", 5000, 8000), 409, "name_taken")
    expect put_cast("south", 3000, 9000, "right").int_at("transect_count") == 4
    expect line_of("south-00004") == [9000, 0, 9000, -9000]
    expect names_of("casts") == ["north", "south"]

    page = anonymous().get("/casts?limit=1")
    expect page.json_at("casts") == "[{first.body}]"
    next = anonymous().get("/casts?limit=1&from={page.text_at("next")}")
    expect next.text_at("casts.0.name") == "south" and next.json_at("next") == "null"
  })
}

test "a cast's smoothing is its spacing, unless it's given" {
  with_server(() => {
    put_points([(0, 0), (3000, 0), (3000, 0), (3000, 4000)])
    expect put_cast("a", 1500, 1000, "right").int_at("transect_count") == 5
    smooth = `{"spacing_cm":1500,"length_cm":1000,"side":"right","smoothing_cm":6000}`
    expect anonymous().put("/casts/b", smooth).int_at("smoothing_cm") == 6000
    expect line_of("a-00002") == [1500, 0, 1500, -1000]
    expect line_of("b-00002") == [1500, 0, 1947, -894]
    expect_refusal(anonymous().put("/casts/a", smooth), 409, "name_taken")
  })
}

test "a cast's transects could be sent by hand" {
  with_server(() => {
    put_points([(0, 0), (1000, 2000)])
    expect put_cast("a", 1000, 500).int_at("transect_count") == 3
    for i, line in [[0, 0, -447, 224], [447, 894, 0, 1118], [894, 1789, 447, 2012]] {
      expect line_of("a-0000{i + 1}") == line[..]
      expect put_line("t{i}", line[0], line[1], line[2], line[3]).status() == 201
    }
  })
}

test "a cast that can't be made is refused, and saves nothing" {
  with_server(() => {
    expect_refusal(cast_north(), 409, "no_baseline")
    put_points([(0, 0), (1000, 0), (0, 0)])
    expect_refusal(put_cast("north", 500, 500), 422, "cannot_cast", "north-00003")
    put_points([(0, 9_999_999_000), (10_000, 9_999_999_000)])
    expect_refusal(cast_north(), 422, "cannot_cast", "north-00001")
    put_points([(0, 0), (100_000, 0)])
    counts = "10,001 transects, and there's room for 10,000"
    expect_refusal(put_cast("north", 10), 409, "too_many_transects", counts)

    for (good, bad) in [
      ("5000", "9"),
      ("5000", "10000001"),
      ("5000", "5000.5"),
      ("9000", "9"),
      ("left", "sea"),
      (`,"side":"left"`, ""),
      ("}", `,"smoothing_cm":9}`),
      ("}", `,"smoothing_cm":null}`),
      ("}", `,"offset_cm":10}`),
    ] {
      expect anonymous().put("/casts/north", north_settings.replace(good, bad)).status() == 400
    }

    for name in ["n".repeat(95), "n".repeat(101), "%C3%A9".repeat(48), "a%2Fb"] {
      expect put_cast(name, 5000).status() == 400
    }

    expect_refusal(anonymous().get("/casts/{"n".repeat(95)}"), 404, "not_found")
    expect names_of("casts").is_empty() and names_of("transects").is_empty()
    expect put_cast("n".repeat(94), 10_000_000).status() == 201
    expect line_of("{"n".repeat(94)}-00001") == [0, 0, 0, 9000]
  })
}

test "a cast gets the first refusal that applies" {
  with_server(() => {
    put_points([(0, 0), (50_000, 0), (0, 0)])
    expect_refusal(put_cast("north", 25_000), 422, "cannot_cast", "north-00003")

    // The second of these is on the very line that the cast would give it.
    _ = put_transect("north-00005", 100)
    _ = put_line("north-00004", 25_000, 0, 25_000, -9000)
    expect_refusal(put_cast("north", 25_000), 409, "name_taken", "north-00004")
    expect_refusal(put_cast("north", 10), 409, "too_many_transects", "room for 9,998")
    expect names_of("transects") == ["north-00004", "north-00005"]

    expect put_cast("short", 70_000).status() == 201
    expect_refusal(put_cast("short", 10), 409, "name_taken", "other settings")
  })
}

test "a cast may fill all the room for transects" {
  set_time_limit(120s)
  with_server(() => {
    put_points([(0, 0), (99_990, 0)])
    expect put_cast("north", 10).int_at("transect_count") == 10_000
    expect line_of("north-10000") == [99_990, 0, 99_990, 9000]
    expect put_cast("north", 10).status() == 200
    expect_refusal(put_transect("a", 5), 409, "too_many_transects")
    expect_refusal(put_cast("south", 100_000), 409, "too_many_transects", "room for 0")
  })
}

test "a removed transect doesn't come back, and one that takes its name isn't the cast's" {
  with_server(() => {
    _ = put_baseline()
    _ = cast_north()
    expect anonymous().delete("/transects/north-00002").status() == 204
    again = cast_north()
    expect again.status() == 200 and again.int_at("transect_count") == 2
    rows = cast_sheet("north")
    expect rows == ["north-00001,0,0,0,0,9000,0,,,,", "north-00003,10000,10000,0,10000,9000,0,,,,"]

    expect put_line("north-00002", 5000, 0, 5000, 9000).status() == 201
    expect put_line("north-00003", 10_000, 0, 10_000, 9000).status() == 200
    kill()
    start([])
    expect count_in_cast("north") == 2 and cast_sheet("north") == rows

    kept = rates_of("north-00002").body
    wait(1m)
    expect anonymous().delete("/casts/north").status() == 204
    expect anonymous().delete("/casts/north").status() == 404
    expect names_of("transects") == ["north-00002"] and rates_of("north-00002").body == kept
    expect_refusal(cast_north(), 409, "name_taken", "north-00002")
    expect anonymous().get("/transects/north-00001").status() == 404
  })
}

test "a cast goes with its last transect, and a retry doesn't bring it back" {
  with_server(() => {
    _ = put_baseline()
    first = cast_north(with_key("k"))
    expect_refusal(put_baseline(moved_baseline), 409, "baseline_fixed")
    for number in 1..=3 {
      expect count_in_cast("north") == 4 - number
      expect anonymous().delete("/transects/north-0000{number}").status() == 204
    }

    expect anonymous().get("/casts/north").status() == 404
    expect anonymous().get("/casts/north/rates.csv").status() == 404
    expect_repeat_of(first, cast_north(with_key("k")))
    expect names_of("casts").is_empty() and names_of("transects").is_empty()
    expect put_baseline(moved_baseline).status() == 204
  })
}

test "a cast keeps its transects when a shoreline changes, and takes no other cast's with it" {
  with_server(() => {
    _ = put_baseline()
    for name in ["north", "north-00001", "north2"] { expect put_cast(name, 6000).status() == 201 }
    _ = upload("s", "2000-01-01", shore(500))
    expect count_in_cast("north") == 2
    expect anonymous().delete("/casts/north").status() == 204
    expect names_of("casts") == ["north-00001", "north2"]
    expect names_of("transects")
      == ["north-00001-00001", "north-00001-00002", "north2-00001", "north2-00002"]

    // Cast again, it's too short to reach the shore.
    expect put_cast("north", 6000, 400).status() == 201
    expect crossings("north-00001").is_empty() and crossings("north2-00001") == ["s 500.00"]
  })
}

// Everything that's served about the casts and the transects, apart from when rates were worked
// out.
fn served_about_casts() -> List<Text> {
  ["/casts", "/transects", "/rates.csv"].map(path => anonymous().get(path).body)
}

fn cast_or_remove_north(is_removal: Bool) -> Reply {
  if is_removal { with_key("k").delete("/casts/north") } else { cast_north(with_key("k")) }
}

test "whatever fails, a cast is saved or removed whole with its key, or not at all" {
  set_time_limit(120s)
  is_removal = each(false, true)
  with_server(() => {
    survey_coast()
    without = served_about_casts()
    _ = cast_north()
    whole = served_about_casts()
    if not is_removal { _ = anonymous().delete("/casts/north") }

    (before, changed) = if is_removal { (whole, without) } else { (without, whole) }
    reply = simulate(() => cast_or_remove_north(is_removal))
    after = served_about_casts()
    expect after == changed or (after == before and reply.end is not :status(200 | 201 | 204))

    // What has been served doesn't go back, and a retry is answered as a first try would be.
    power_loss()
    start([])
    expect served_about_casts() == after
    expect cast_or_remove_north(is_removal).status() == if is_removal { 204 } else { 201 }
    expect served_about_casts() == changed
  })
}

test "of two callers who want one transect's name at once, just one gets it" {
  with_server(() => {
    _ = put_baseline()
    statuses = simulate(only: [], () => tasks.map_index(3, i => match i {
      0 => cast_north().status()
      1 => put_cast("north", 9000).status()
      else => put_transect("north-00002", 100).status()
    }))

    expect statuses.sorted() == [201, 409, 409]
    expect names_of("transects").size == 3 - (statuses.find(201) else panic("one succeeded"))
  })
}

test "callers who cast, upload and remove at once leave no crossing or rate behind" {
  with_server(() => {
    survey_coast()
    _ = put_cast("old", 6000)
    _ = simulate(only: [], () => tasks.map_index(5, i => match i {
      0 => expect cast_north().status() == 201
      1 => expect upload("new", "2004-01-01", shore(900)).status() == 200
      2 => expect anonymous().delete("/casts/old").status() is 204 | 404
      else => expect anonymous().delete("/transects/old-0000{i - 2}").status() is 204 | 404
    }))

    expect names_of("casts") == ["north"] and names_of("transects").size == 5
    for name in names_of("transects") {
      expect rates_text(name) == "2 2000-01-01 2004-01-01 100.00 100.00"
    }
  })
}

test "a cast that races a new baseline is on the baseline that's left" {
  with_server(() => {
    _ = put_baseline()
    (moved, cast) =
      simulate(only: [], () => tasks.all(() => put_baseline(moved_baseline), () => cast_north()))
    expect cast.status() == 201 and moved.status() is 204 | 409
    y = if moved.status() == 204 { 50 } else { 0 }
    expect anonymous().get("/baseline").int_at("points.0.y") == y
    expect line_of("north-00002") == [5000, y, 5000, y + 9000]
  })
}
