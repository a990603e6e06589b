// These tests run the real server on a simulated network, disk and clock.
import server/scenarios { Reply, anonymous, kill, start }

with scenarios

fn with_server(scenario: fn()) { scenarios.run(main, scenario) }

// The tests' coast runs along the x axis, with the sea toward positive y.
const straight_baseline = `{"points":[{"x":0,"y":0},{"x":10000,"y":0}]}`

fn put_baseline(body: Str = straight_baseline) -> Reply { anonymous().put("/baseline", body) }

test "the baseline survives a crash" {
  with_server(() => {
    expect anonymous().get("/baseline").status() == 404
    expect put_baseline().status() == 204
    kill()
    start([])
    expect anonymous().get("/baseline").body == straight_baseline
  })
}

test "a baseline needs two points, in whole centimetres and in range" {
  with_server(() => {
    for points in [
      `[{"x":0,"y":0}]`,
      `[{"x":0,"y":0},{"x":0.5,"y":0}]`,
      `[{"x":0,"y":0},{"x":10000000001,"y":0}]`,
    ] {
      expect put_baseline("\{\"points\":{points}}").status() == 400
    }

    expect anonymous().get("/baseline").status() == 404
  })
}
