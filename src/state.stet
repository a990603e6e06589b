// The stored data, the changes that can be made to it, and the rules that every change has to pass.
import error
import json { Json }
import time { Date }
import server/attachments
import server/saved_state { Tx }
import server/store
import ./geometry { Line, Point }
import ./rates { Uncertainty }
import ./trace { Trace }

const max_baseline_points = 10_000
const max_transects = 10_000
const max_shorelines = 1_000

// What a researcher calls a transect or a shoreline.
pub type Name = Text where 1 <= it.size <= 100

pub type BaselinePoints = List<Point> where 2 <= it.size <= max_baseline_points
pub data Baseline is Json { points: BaselinePoints }

pub data Transect { line: Line }

pub data Shoreline { date: Date, uncertainty_cm: Uncertainty, file: attachments.File }

// There's one baseline. It's in a table so that a change to something else doesn't copy it.
const baseline_key = 0

pub type State {
  baselines: store.Table<Int, Baseline> = store.Table(),
  pub readonly transects: store.Table<Text, Transect> = store.Table(),  // by name
  pub readonly shorelines: store.Table<Text, Shoreline> = store.Table(),  // by name
  traces: store.Table<Text, Trace> = store.Table(),  // what each shoreline's file says
}

pub State is store.Tables

pub const database = saved_state.Database<State>.new()

pub fn State.baseline(self) -> Baseline? { @baselines.get(baseline_key) }

pub fn State.set_baseline(edit self, take baseline: Baseline) {
  if @baseline() == baseline { return }
  if @transects.size() > 0 {
    fail error.conflict("transects are cast from the baseline", code: "baseline_fixed")
  }

  @baselines.put(baseline_key, baseline)
}

fn Baseline.passes(self, point: Point) -> Bool {
  for i in 1..@points.size {
    if point.is_near(@points[i - 1], @points[i]) { return true }
  }

  false
}

// Returns false if the transect is already there. One can't be moved, since reports name it.
pub fn State.add_transect(edit self, name: Str, line: Line) -> Bool {
  if @transects.get(name) is some(transect) {
    if transect.line == line { return false }
    fail error.conflict("another transect has that name", code: "name_taken")
  }

  baseline = @baseline() else fail error.conflict("set the baseline first", code: "no_baseline")
  if not baseline.passes(line.start) {
    fail error.new(422, "a transect starts within 1 cm of the baseline", code: "off_baseline")
  }

  if @transects.size() >= max_transects {
    fail error.conflict("there's no room for more transects", code: "too_many_transects")
  }

  @transects.insert(name, Transect { line })
  true
}

pub fn State.remove_transect(edit self, name: Str) {
  if not @transects.has(name) { fail error.not_found() }
  @transects.remove(name)
}

// Adds a shoreline or replaces it. Returns whether it's new.
pub fn State.put_shoreline(
  edit self,
  name: Str,
  take shoreline: Shoreline,
  take trace: Trace,
) -> Bool {
  is_new = not @shorelines.has(name)
  if is_new and @shorelines.size() >= max_shorelines {
    fail error.conflict("there's no room for more shorelines", code: "too_many_shorelines")
  }

  @shorelines.put(name, shoreline)
  @traces.put(name, trace)
  is_new
}

pub fn State.remove_shoreline(edit self, name: Str) {
  if not @shorelines.has(name) { fail error.not_found() }
  @shorelines.remove(name)
  @traces.remove(name)
}

pub State is saved_state.Stored {
  keeps_files = true

  fn rules(before: State, after: State, edit tx: Tx) {
    State { baselines, transects: _, shorelines, traces } = after

    is_fixed = baselines.all_changes(before.baselines, (_, _, _) => before.transects.size() == 0)
    kept_fixed = tx.keeps_rule("the baseline doesn't move under a transect", is_fixed)
    proved require kept_fixed

    is_whole = shorelines.all_changes(
      before.shorelines,
      (name, _, _) => shorelines.has(name) == traces.has(name),
    )
      and traces.all_changes(
        before.traces,
        (name, _, _) => shorelines.has(name) == traces.has(name),
      )
    kept_whole = tx.keeps_rule("a shoreline and its trace come and go together", is_whole)
    proved require kept_whole
  }
}
