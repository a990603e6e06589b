// The baseline, and transects that are sent by hand.
import tasks
import server/scenarios { anonymous, kill, start }
import /src/main { with_server }
import ./client { moved_baseline, put_baseline, put_line, put_transect, straight_baseline }

with scenarios

test "the baseline survives a crash" {
  with_server(() => {
    expect anonymous().get("/baseline").status() == 404
    expect put_baseline().status() == 204
    kill()
    start([])
    expect anonymous().get("/baseline").body == straight_baseline
  })
}

test "a baseline needs two points, in whole centimetres and in range" {
  with_server(() => {
    for points in [
      `[{"x":0,"y":0}]`,
      `[{"x":0,"y":0},{"x":0.5,"y":0}]`,
      `[{"x":0,"y":0},{"x":10000000001,"y":0}]`,
    ] {
      expect put_baseline("\{\"points\":{points}}").status() == 400
    }

    expect anonymous().get("/baseline").status() == 404
  })
}

test "a transect starts on the baseline, and has a length" {
  with_server(() => {
    expect put_transect("a", 100).text_at("error") == "no_baseline"
    _ = put_baseline()
    expect put_line("a", 100, 2, 100, 1000).text_at("error") == "off_baseline"
    expect put_line("a", 100, 0, 100, 0).status() == 400
    expect put_line("a", 100, 0, 100, 10_000_001).status() == 400
    expect anonymous().get("/transects/a").status() == 404
    expect put_line("a", 100, 1, 300, 1000).status() == 201
    expect anonymous().get("/transects/a").json_at("end") == `{"x":300,"y":1000}`
  })
}

test "a transect can be sent again, but not moved" {
  with_server(() => {
    _ = put_baseline()
    expect put_transect("a", 100).status() == 201
    expect put_transect("a", 100).status() == 200
    expect put_transect("a", 200).text_at("error") == "name_taken"
    expect anonymous().delete("/transects/a").status() == 204
    expect anonymous().delete("/transects/a").status() == 404
    expect put_transect("a", 200).status() == 201
  })
}

test "the baseline is fixed while it has a transect" {
  with_server(() => {
    _ = put_baseline()
    _ = put_transect("a", 100)
    expect put_baseline(moved_baseline).text_at("error") == "baseline_fixed"
    expect put_baseline().status() == 204
    _ = anonymous().delete("/transects/a")
    expect put_baseline(moved_baseline).status() == 204
  })
}

test "when one caller moves the baseline as another adds a transect, only one succeeds" {
  with_server(() => {
    _ = put_baseline()
    statuses = simulate(only: [], () => tasks.map_index(2, i => {
      if i == 0 { put_baseline(moved_baseline).status() } else { put_transect("a", 100).status() }
    }))

    expect statuses == [204, 422] or statuses == [409, 201]
  })
}
