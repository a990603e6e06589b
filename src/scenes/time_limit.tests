// A change that runs out of CPU time. A scene counts that in steps, whatever the machine's speed.
import sim
import server/scenarios { anonymous, count_files_containing, kill, start, wait }
import /src/main { with_server }
import ./client { expect_refusal, put_cast, rates_of, shore, upload, with_key }
import ./coasts { survey_coast }

with scenarios

// The shorelines, the file that the upload would replace, the crossings and the rates.
fn served() -> List<Text> {
  ["/shorelines", "/shorelines/new/trace", "/rates.csv"].map(path => anonymous().get(path).body)
}

test "an upload that runs out of time saves nothing, and leaves its key free" {
  set_time_limit(120s)
  sim.allow_panics(2)  // One request that's stopped in a change counts as two.

  // Every segment sweeps across the whole coast, so the search can skip none of them.
  scribble = "x,y\n" + "0,1\n10000,9000\n".repeat(50_000)
  with_server(() => {
    survey_coast()
    expect put_cast("north", 10).status() == 201
    (before, kept) = (served(), rates_of("east").body)
    wait(1m)
    expect_refusal(upload("new", "2008-01-01", scribble, by: with_key("k")), 422, "over_cpu")
    expect served() == before and rates_of("east").body == kept

    // No row refers to the refused file, but the library only deletes it at the next start.
    kill()
    start([])
    wait(1m)
    expect served() == before and count_files_containing("x,y\n") == 2
    expect upload("new", "2008-01-01", shore(900), by: with_key("k")).status() == 200
  })
}
