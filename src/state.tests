// Each of these breaks a rule on purpose, so that it's noticed if the rule is weakened or removed.

const line = Line { start: Point { x: 0, y: 0 }, end: Point { x: 0, y: 1000 } }

fn is_allowed(before: State, change: fn(edit State)) -> Bool {
  var after = copy before, tx = saved_state.fake_tx("", Moment.epoch())
  change(edit after)
  saved_state.run_rules(before, after, edit tx)
  tx.broken_rule is none
}

test "the baseline doesn't move under a transect" {
  baseline = Baseline { points: [line.start, line.end] }
  var before = State {}
  expect is_allowed(before, state => state.baselines.put(baseline_key, baseline))
  before.transects.insert("a", Transect { line, revision: 0 })
  expect not is_allowed(before, state => state.baselines.put(baseline_key, baseline))
}

const crossing = Crossing {
  date: Date { year: 2000, month: 1, day: 1 },
  uncertainty_cm: 100,
  at: geometry.Fraction { part: 1, whole: 2 },
}

test "changed crossings get a new revision" {
  var before = State { last_revision: 5 }
  before.transects.insert("a", Transect { line, revision: 3 })
  revision = each(3, 4, 5, 6, 7)
  expect (revision == 6) == is_allowed(before, state => {
    state.last_revision = 6
    state.crossings.put(("a", "s"), crossing)
    state.transects.put("a", Transect { line, revision })
  })
}

test "a cast is there just while it has a transect" {
  settings = Settings { spacing_cm: 10, length_cm: 1000, side: :left, smoothing_cm: 10 }
  transect = Transect { line, revision: 1, station: Station { cast: "a", along_cm: 0 } }
  (is_cast_changed, is_transect_changed) = (each(true, false), each(true, false))
  expect (is_cast_changed == is_transect_changed) == is_allowed(State {}, state => {
    state.last_revision = 1
    if is_cast_changed { state.casts.put("a", settings) }
    if is_transect_changed { state.transects.put("a-00001", transect) }
  })

  var before = State { last_revision: 1 }
  before.casts.put("a", settings)
  before.transects.put("a-00001", transect)
  expect (is_cast_changed == is_transect_changed) == is_allowed(before, state => {
    if is_cast_changed { state.casts.remove("a") }
    if is_transect_changed { state.transects.remove("a-00001") }
  })
}
