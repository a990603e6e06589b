// The stored data, the changes that can be made to it, and the rules that every change has to pass.
part state_casts, state_crossings, state_rates, state_revisions

import error
import json { Json }
import time { Date }
import server/attachments
import server/saved_state { Tx }
import server/store
import ./casting { Path, Settings }
import ./dates { DateSpan, all_dates }
import ./geometry { Line, Point }
import ./rates { Crossing, Rates, Uncertainty, are_alike }
import ./trace { Trace }

const max_baseline_points = 10_000
pub const max_transects = 10_000
const max_shorelines = 1_000

// The CPU time for a change that looks for crossings. Other changes wait for it, but the largest
// ordinary one takes about 0.2 s.
pub const max_search_time = 5s

// What a researcher calls a transect or a shoreline.
pub type Name = Text where 1 <= it.size <= 100

pub type BaselinePoints = List<Point> where 2 <= it.size <= max_baseline_points
pub data Baseline is Json { points: BaselinePoints }

// The cast that a transect is part of, and how far along the baseline it was cast.
pub data Station { cast: Text, along_cm: Int }

// `revision` changes when the transect's crossings do, and at no other time. A transect that was
// sent by hand has no station.
pub data Transect { line: Line, revision: Int, station: Station? = none }

pub data TransectIndexes { cast: store.Index<Text> }

pub TransectIndexes is store.Indexes<Text, Transect> {
  fn add_keys(edit self, _name: Text, transect: Transect) {
    if transect.station is some(station) { @cast.add(station.cast) }
  }
}

type Transects = store.Table<Text, Transect, store.InMemory, TransectIndexes>

// `trace` is what `file` says.
pub data Shoreline { date: Date, uncertainty_cm: Uncertainty, file: attachments.File, trace: Trace }

// There's one baseline. It's in a table so that a change to something else doesn't copy it.
const baseline_key = 0

pub type State {
  baselines: store.Table<Int, Baseline> = store.Table(),
  pub readonly transects: Transects = store.Table(),  // by name
  pub readonly casts: store.Table<Text, Settings> = store.Table(),  // by name
  pub readonly shorelines: store.Table<Text, Shoreline> = store.Table(),  // by name
  crossings: store.Table<(Text, Text), Crossing> = store.Table(),  // by transect, then shoreline

  // Revisions come from one counter, so a transect that takes a removed one's name can't get its
  // revision too.
  last_revision: Int = 0,
}

pub State is store.Tables

pub fn State.new() -> State { State {} }

pub const database = saved_state.Database<State>.new()

pub fn State.baseline(self) -> Baseline? { @baselines.get(baseline_key) }

fn State.baseline_to_cast_from(self) -> Baseline {
  @baseline() else fail error.conflict("set the baseline first", code: "no_baseline")
}

pub fn State.set_baseline(edit self, take baseline: Baseline) {
  if @baseline() == baseline { return }
  if @transects.size() > 0 {
    fail error.conflict("transects are cast from the baseline", code: "baseline_fixed")
  }

  @baselines.put(baseline_key, baseline)
}

fn Baseline.passes(self, point: Point) -> Bool {
  claim result == point.is_along(@points)

  for i in 1..@points.size {
    if point.is_near(@points[i - 1], @points[i]) { return true }
  }

  false
}

// Returns false if the transect is already there. One can't be moved, since reports name it.
pub fn State.add_transect(edit self, name: Str, line: Line) -> Bool {
  claim if succeeds { @transects.row(name)?.line == line }

  if @transects.get(name) is some(transect) {
    if transect.line == line { return false }
    fail error.conflict("another transect has that name", code: "name_taken")
  }

  if not @baseline_to_cast_from().passes(line.start) {
    fail error.new(422, "a transect starts within 1 cm of the baseline", code: "off_baseline")
  }

  if @transects.size() >= max_transects {
    fail error.conflict("there's no room for more transects", code: "too_many_transects")
  }

  @last_revision += 1
  @transects.insert(name, Transect { line, revision: @last_revision })
  @add_crossings(name, line)
  true
}

// A cast goes when its last transect does.
pub fn State.remove_transect(edit self, name: Str) {
  station = error.found(@transects.get(name)).station
  @drop_transect(name)
  if station is some(it) and @transect_count(it.cast) == 0 { @casts.remove(it.cast) }
}

fn State.drop_transect(edit self, name: Str) {
  @transects.remove(name)
  _ = @crossings.remove_range(:under(name))
}

// Whether this shoreline is now as given, the others are as they were, and so is each transect that
// it neither crossed nor crosses.
spec fn State.changes_just(self, before: State, name: Text, shoreline: Shoreline?) -> Bool {
  identical(@shorelines.row(name), shoreline)
    and @shorelines.differs_only_at(before.shorelines, name)
    and every transect: Text {
      if before.crossings.row((transect, name)) is none
          and @crossings.row((transect, name)) is none {
        @has_same_crossings(before, transect)
      }
    }
}

pub fn State.check_shoreline_name(self, name: Str, may_replace: Bool) {
  if @shorelines.has(name) and not may_replace {
    fail error.new(412, "there's already a shoreline of that name", code: "name_taken")
  }
}

// Adds a shoreline or replaces it. Returns whether it's new.
pub fn State.put_shoreline(
  edit self,
  name: Str,
  take shoreline: Shoreline,
  may_replace: Bool,
) -> Bool {
  claim succeeds
    == if old @shorelines.has(name) { may_replace } else { old @shorelines.size() < max_shorelines }
  claim if succeeds { @changes_just(old self, name, old shoreline) }
  claim if fails { identical(self, old self) }

  // No survey is lost to an upload that wasn't meant to replace one.
  claim may_replace or every saved: Text {
    (old @shorelines).row(saved) is none
      or identical(@shorelines.row(saved), (old @shorelines).row(saved))
  }

  @check_shoreline_name(name, may_replace)
  is_new = not @shorelines.has(name)
  if is_new and @shorelines.size() >= max_shorelines {
    fail error.conflict("there's no room for more shorelines", code: "too_many_shorelines")
  }

  @shorelines.put(name, shoreline)
  @update_crossings(name)
  is_new
}

// Changes what's given, and returns the shoreline as it then is.
pub fn State.correct_shoreline(
  edit self,
  name: Str,
  date: Date?,
  uncertainty_cm: Uncertainty?,
) -> Shoreline {
  claim succeeds == old @shorelines.has(name)
  claim if succeeds and (old @shorelines).row(name) is some(was) {
    @changes_just(old self, name, result)
      and result.date == (date else was.date)
      and result.uncertainty_cm == (uncertainty_cm else was.uncertainty_cm)
      and identical(result.trace, was.trace)
      and identical(result.file, was.file)
  }

  var shoreline = error.found(@shorelines.get(name))
  shoreline.date = date else shoreline.date
  shoreline.uncertainty_cm = uncertainty_cm else shoreline.uncertainty_cm
  @shorelines.put(name, shoreline)
  @update_crossings(name)
  shoreline
}

pub fn State.remove_shoreline(edit self, name: Str) {
  claim succeeds == old @shorelines.has(name)
  claim if succeeds { @changes_just(old self, name, none) }

  if not @shorelines.has(name) { fail error.not_found() }
  @shorelines.remove(name)
  @update_crossings(name)
}

// Whether every crossing is recorded right, and no revision is ahead of the counter.
spec fn State.is_valid(self) -> Bool {
  every transect: Text {
    (if @transects.row(transect) is some(it) { it.revision <= @last_revision })
      and every shoreline: Text { @is_recorded_right(transect, shoreline) }
  }
}

pub proof fn new_state_is_valid() { claim State {}.is_valid() and State {}.has_valid_casts() }

pub State is saved_state.Stored {
  keeps_files = true

  fn rules(before: State, after: State, edit tx: Tx) {
    State { baselines, transects, casts, shorelines: _, crossings, last_revision } = after

    is_fixed = baselines.all_changes(before.baselines, (_, _, _) => before.transects.size() == 0)
    kept_fixed = tx.keeps_rule("the baseline doesn't move under a transect", is_fixed)
    proved require kept_fixed

    is_revised = crossings.all_changes(before.crossings, ((name, _), _, _) => {
      transect = transects.get(name) else return true
      transect.revision > before.last_revision
    })

    is_unused = before.last_revision <= last_revision
      and transects.all_changes(before.transects, (_, _, changed) => {
        transect = changed else return true
        before.last_revision < transect.revision <= last_revision
      })

    kept_revised = tx.keeps_rule("changed crossings get a new revision", is_revised and is_unused)
    proved require kept_revised

    is_in_step = casts.all_changes(before.casts, (cast, _, _) => after.is_in_step(cast))
      and transects.all_changes(before.transects, (_, was, now) => {
        was?.station == now?.station or [was?.station, now?.station].all(station => {
          cast = station?.cast else return true
          after.is_in_step(cast)
        })
      })

    tx.guard_rule("a cast is there just while it has a transect", is_in_step)

    if not tx.skips_proof {
      // The recorded crossings are exactly those of today's shorelines and transects.
      proved require if before.is_valid() { after.is_valid() }

      // A cast is there just while it has a transect.
      proved require if before.has_valid_casts() { after.has_valid_casts() }

      // A transect is never moved, and never joins or leaves a cast.
      proved require every name: Text {
        if before.transects.row(name) is some(was) and transects.row(name) is some(now) {
          now.line == was.line and now.station == was.station
        }
      }

      // A revision stands for one line and one set of crossings, for good.
      proved require after.follows(before)

      // A transect whose crossings have the places, dates and uncertainties that they had keeps
      // its revision, and so its rates.
      proved require every name: Text {
        if before.transects.row(name) is some(was) and transects.row(name) is some(now) {
          now == was or any shoreline: Text {
            not are_alike(before.crossings.row((name, shoreline)), crossings.row((name, shoreline)))
          }
        }
      }
    }
  }
}
