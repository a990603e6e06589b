// Keeps each transect's rates until its crossings change.
import ./shelf { KeptRates, Shelf }
import ./state { database, State }

pub locked port Kept = Shelf { find, keep }

// Returns none if there's no such transect. The revision and the crossings are read from one State,
// so a change in between can't file one revision's rates under another.
pub fn get(state: State, name: Str) -> KeptRates? {
  revision = (try state.transects.get(name)).revision
  if Kept.find(name, revision) is some(kept) { return kept }

  (crossing_count, rates) = state.work_out_rates(name)
  fresh = KeptRates { crossing_count, rates, computed_at: Clock.now() }
  Kept.keep(name, revision, fresh, database.state())
}
