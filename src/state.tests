// Each of these breaks a rule on purpose, so that it's noticed if the rule is weakened or removed.

const line = Line { start: Point { x: 0, y: 0 }, end: Point { x: 0, y: 1000 } }

fn is_allowed(before: State, change: fn(edit State)) -> Bool {
  var after = copy before, tx = saved_state.fake_tx("", Moment.epoch())
  change(edit after)
  saved_state.run_rules(before, after, edit tx)
  tx.broken_rule is none
}

test "the baseline doesn't move under a transect" {
  baseline = Baseline { points: [line.start, line.end] }
  var before = State {}
  expect is_allowed(before, state => state.baselines.put(baseline_key, baseline))
  before.transects.insert("a", Transect { line, revision: 0 })
  expect not is_allowed(before, state => state.baselines.put(baseline_key, baseline))
}

const crossing = Crossing {
  date: Date { year: 2000, month: 1, day: 1 },
  uncertainty_cm: 100,
  at: geometry.Fraction { part: 1, whole: 2 },
}

test "changed crossings get a new revision" {
  var before = State { last_revision: 5 }
  before.transects.insert("a", Transect { line, revision: 3 })
  revision = each(3, 4, 5, 6, 7)
  expect (revision == 6) == is_allowed(before, state => {
    state.last_revision = 6
    state.crossings.put(("a", "s"), crossing)
    state.transects.put("a", Transect { line, revision })
  })
}
