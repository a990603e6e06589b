import ./geometry { Line, Point }
import ./state { Baseline }

const line = Line { start: Point { x: 0, y: 0 }, end: Point { x: 0, y: 1000 } }

fn rates_at(second: Int) -> RateReport {
  RateReport { crossing_count: 0, rates: none, computed_at: Moment.from_seconds(second) }
}

test "a transect has one entry, which is the first for its latest revision" {
  var shelf = Shelf.new()
  for revision in 1..=100 {
    _ = shelf.keep("a", revision, rates_at(revision), State.new())
  }

  expect shelf.keep("a", 100, rates_at(101), State.new()) == rates_at(100)

  // A slow download still has the old crossings.
  expect shelf.keep("a", 99, rates_at(102), State.new()) == rates_at(102)
  expect shelf.entries.size == 1
  expect shelf.find("a", 100) == rates_at(100) and shelf.find("a", 99) is none
}

test "removed transects make way, and those that remain keep their rates" {
  var today = State.new(), shelf = Shelf.new()
  today.set_baseline(Baseline { points: [line.start, line.end] })
  for i in 0..=max_entries {
    name = "t{i}"
    _ = today.add_transect(name, line)
    _ = shelf.keep(name, i + 1, rates_at(i), today)
    if 0 < i < max_entries { today.remove_transect(name) }
  }

  expect shelf.entries.keys() == ["t0", "t{max_entries}"]
  expect shelf.find("t0", 1) == rates_at(0)
}

test "a caller whose State is out of date drops nothing, and still gets its rates" {
  var shelf = Shelf.new()
  for i in 0..=max_entries {
    expect shelf.keep("t{i}", i + 1, rates_at(i), State.new()) == rates_at(i)
  }

  expect shelf.entries.size == max_entries and shelf.find("t0", 1) == rates_at(0)
}
