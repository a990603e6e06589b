// Each of these breaks a rule on purpose, so that it's noticed if the rule is weakened or removed.
import server/attachments { fake_file }

const line = Line { start: Point { x: 0, y: 0 }, end: Point { x: 0, y: 1000 } }

fn is_allowed(before: State, change: fn(edit State)) -> Bool {
  var after = copy before, tx = saved_state.fake_tx("", Moment.epoch())
  change(edit after)
  saved_state.run_rules(before, after, edit tx)
  tx.broken_rule is none
}

test "the baseline doesn't move under a transect" {
  baseline = Baseline { points: [line.start, line.end] }
  var before = State {}
  expect is_allowed(before, state => state.baselines.put(baseline_key, baseline))
  before.transects.insert("a", Transect { line, revision: 0 })
  expect not is_allowed(before, state => state.baselines.put(baseline_key, baseline))
}

const day = Date { year: 2000, month: 1, day: 1 }

fn shoreline() -> Shoreline {
  Shoreline { date: day, uncertainty_cm: 100, file: fake_file() }
}

fn level_trace() -> Trace { Trace.new([Point { x: -9, y: 500 }, Point { x: 9, y: 500 }]) }

test "a shoreline and its trace come and go together" {
  expect is_allowed(State {}, state => _ = state.put_shoreline("s", shoreline(), level_trace()))
  expect not is_allowed(State {}, state => state.shorelines.put("s", shoreline()))
  expect not is_allowed(State {}, state => state.traces.put("s", level_trace()))
}

test "changed crossings get a new revision" {
  var before = State { last_revision: 5 }
  before.transects.insert("a", Transect { line, revision: 3 })
  crossing = shoreline().crossing(level_trace(), line) else panic("it crosses")
  revision = each(3, 4, 5, 6, 7)
  expect (revision == 6) == is_allowed(before, state => {
    state.last_revision = 6
    state.crossings.put(("a", "s"), crossing)
    state.transects.put("a", Transect { line, revision })
  })
}
