// The stored data, and the rules that every change to it has to pass.
import json { Json }
import server/saved_state { Tx }
import server/store
import ./geometry { Point }

const max_baseline_points = 10_000

pub type BaselinePoints = List<Point> where 2 <= it.size <= max_baseline_points
pub data Baseline is Json { points: BaselinePoints }

// There's one baseline. It's in a table so that a change to something else doesn't copy it.
const baseline_key = 0

pub type State { baselines: store.Table<Int, Baseline> = store.Table() }

pub State is store.Tables

pub const database = saved_state.Database<State>.new()

pub fn State.baseline(self) -> Baseline? { @baselines.get(baseline_key) }

pub fn State.set_baseline(edit self, take baseline: Baseline) {
  @baselines.put(baseline_key, baseline)
}

pub State is saved_state.Stored {
  fn rules(_before: State, _after: State, edit _tx: Tx) {}
}
