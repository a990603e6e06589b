// When rates are kept, and when they're worked out again.
import tasks
import server/scenarios { anonymous, move_clock, wait }
import /src/main { with_server }
import ./client {
  crossings, end_point_rate, exported, put_baseline, put_line, put_transect, rates_of, shore,
  upload,
}
import ./coasts { survey_coast }

with scenarios

test "rates are kept until a shoreline that crosses their transect changes" {
  with_server(() => {
    survey_coast()
    kept = rates_of("east").body
    expect end_point_rate("west") == "25.00"
    move_clock(400 * 24h)

    _ = upload("cove", "2008-01-01", shore(900, 0, 200))
    expect end_point_rate("west") == "50.00" and rates_of("east").body == kept
    _ = upload("cove", "2008-01-01", shore(100, 0, 200))
    expect end_point_rate("west") == "-50.00" and rates_of("east").body == kept
    _ = anonymous().delete("/shorelines/cove")
    expect end_point_rate("west") == "25.00" and rates_of("east").body == kept

    // It no longer crosses "east", and that's a change to "east" too.
    _ = upload("new", "2004-01-01", shore(600, 0, 200))
    expect rates_of("east").json_at("rates") == "null"
  })
}

test "a correction that leaves a crossing where it was leaves the kept rates" {
  with_server(() => {
    _ = put_baseline()
    _ = put_line("a", 500, 0, 500, 9000)
    _ = upload("old", "2000-01-01", shore(4000, 0, 1000))
    _ = upload("new", "2004-01-01", shore(5000))
    kept = rates_of("a").body
    wait(1m)

    // A longer segment, a slanting one, a corner, and one that runs along the transect.
    for file in [
      shore(4000, 0, 2000),
      "x,y\n700,4600\n400,3700\n",
      "x,y\n0,0\n500,4000\n0,9000\n",
      "x,y\n500,4000\n500,4500\n",
    ] {
      expect upload("old", "2000-01-01", file).status() == 200
      expect rates_of("a").body == kept
    }

    // A move is a change, even if it's too small to show.
    _ = upload("old", "2000-01-01", "x,y\n499,4000\n10000,4001\n")
    expect crossings("a") == ["old 4000.00", "new 5000.00"] and rates_of("a").body != kept
  })
}

test "a transect that takes a removed one's name doesn't get its rates" {
  with_server(() => {
    survey_coast()
    expect end_point_rate("west") == "25.00"
    _ = anonymous().delete("/transects/west")
    _ = put_line("west", 100, 0, 700, 800)
    expect end_point_rate("west") == "31.25"
  })
}

test "callers who upload, add a transect and read at once leave no rate out of date" {
  with_server(() => {
    survey_coast()
    _ = simulate(only: [], () => tasks.map_index(4, i => match i {
      0 => expect upload("newest", "2008-01-01", shore(900)).status() == 201
      1 => expect upload("old", "2000-01-01", shore(100)).status() == 200
      2 => expect put_transect("middle", 500).status() == 201
      else => for _ in 0..3 {
        expect end_point_rate("west") is "25.00" | "50.00" | "125.00" | "100.00"
      }
    }))

    for name in ["west", "middle", "east"] { expect end_point_rate(name) == "100.00" }
  })
}

test "callers who ask for the same new rates at once are all given the ones that are kept" {
  with_server(() => {
    survey_coast()
    bodies = simulate(only: [], () => tasks.map_index(3, _ => rates_of("west").body))
    wait(1s)
    kept = rates_of("west").body
    expect bodies == [kept, kept, kept]
  })
}

test "a sheet that overlaps a correction shows one moment, and brings no old rate back" {
  with_server(() => {
    survey_coast()
    before = exported()
    (sheet, kept) = simulate(
      only: [],
      () => tasks.all(
        () => exported(),
        () => {
          expect upload("new", "2004-01-01", shore(900)).status() == 200
          rates_of("west").body
        },
      ),
    )

    wait(1s)
    expect sheet == before or sheet == exported()
    expect rates_of("west").body == kept
    expect end_point_rate("west") == "100.00" and end_point_rate("east") == "100.00"
  })
}
