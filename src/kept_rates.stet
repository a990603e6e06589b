// Keeps each transect's rates until its crossings change.
import json { Json }
import server/cached
import ./rates { Rates }
import ./state { State }

pub data KeptRates { crossing_count: Int, rates: Rates?, computed_at: Moment }
pub KeptRates is Json { writes_null = true }

// An entry is never stale, since a change to the crossings makes this a different question.
data Question is Json { transect: Text, revision: Int }

// Returns none if there's no such transect. The revision and the crossings are read from one State,
// so a change in between can't file one revision's rates under another.
pub fn get(state: State, name: Str) -> KeptRates? {
  transect = try state.transects.get(name)
  question = Question { transect: name, revision: transect.revision }
  cached.any_answer("rates", forever, question, () => {
    (crossing_count, rates) = state.work_out_rates(name)
    KeptRates { crossing_count, rates, computed_at: Clock.now() }
  })
}
