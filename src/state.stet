// The tables, and the rules that every change has to pass. The parts change and read them.
part state_casts, state_crossings, state_rates, state_revisions, state_shorelines, state_transects

import error
import json { Json }
import time { Date }
import server/attachments
import server/saved_state { Tx }
import server/store
import ./casting { Path, Settings }
import ./dates { DateSpan, all_dates }
import ./geometry { Line, Point }
import ./rates { Crossing, Rates, Uncertainty, are_alike }
import ./trace { Trace }

const max_baseline_points = 10_000
pub const max_transects = 10_000
const max_shorelines = 1_000

// The CPU time for a change that looks for crossings. Other changes wait for it, but the largest
// ordinary one takes about 0.2 s.
pub const max_search_time = 5s

// What a researcher calls a transect or a shoreline.
pub type Name = Text where 1 <= it.size <= 100

pub type BaselinePoints = List<Point> where 2 <= it.size <= max_baseline_points
pub data Baseline is Json { points: BaselinePoints }

// The cast that a transect is part of, and how far along the baseline it was cast.
pub data Station { cast: Text, along_cm: Int }

// `revision` changes when the transect's crossings do, and at no other time. A transect that was
// sent by hand has no station.
pub data Transect { line: Line, revision: Int, station: Station? = none }

pub data TransectIndexes { cast: store.Index<Text> }

pub TransectIndexes is store.Indexes<Text, Transect> {
  fn add_keys(edit self, _name: Text, transect: Transect) {
    if transect.station is some(station) { @cast.add(station.cast) }
  }
}

type Transects = store.Table<Text, Transect, store.InMemory, TransectIndexes>

// `trace` is what `file` says.
pub data Shoreline { date: Date, uncertainty_cm: Uncertainty, file: attachments.File, trace: Trace }

// There's one baseline. It's in a table so that a change to something else doesn't copy it.
const baseline_key = 0

pub type State {
  baselines: store.Table<Int, Baseline> = store.Table(),
  pub readonly transects: Transects = store.Table(),  // by name
  pub readonly casts: store.Table<Text, Settings> = store.Table(),  // by name
  pub readonly shorelines: store.Table<Text, Shoreline> = store.Table(),  // by name
  crossings: store.Table<(Text, Text), Crossing> = store.Table(),  // by transect, then shoreline

  // Revisions come from one counter, so a transect that takes a removed one's name can't get its
  // revision too.
  last_revision: Int = 0,
}

pub State is store.Tables

pub fn State.new() -> State { State {} }

pub const database = saved_state.Database<State>.new()

// Whether every crossing is recorded right, and no revision is ahead of the counter.
spec fn State.is_valid(self) -> Bool {
  every transect: Text {
    (if @transects.row(transect) is some(it) { it.revision <= @last_revision })
      and every shoreline: Text { @is_recorded_right(transect, shoreline) }
  }
}

pub proof fn new_state_is_valid() { claim State {}.is_valid() and State {}.has_valid_casts() }

pub State is saved_state.Stored {
  keeps_files = true

  fn rules(before: State, after: State, edit tx: Tx) {
    State { baselines, transects, casts, shorelines: _, crossings, last_revision } = after

    is_fixed = baselines.all_changes(before.baselines, (_, _, _) => before.transects.size() == 0)
    kept_fixed = tx.keeps_rule("the baseline doesn't move under a transect", is_fixed)
    proved require kept_fixed

    is_revised = crossings.all_changes(before.crossings, ((name, _), _, _) => {
      transect = transects.get(name) else return true
      transect.revision > before.last_revision
    })

    is_unused = before.last_revision <= last_revision
      and transects.all_changes(before.transects, (_, _, changed) => {
        transect = changed else return true
        before.last_revision < transect.revision <= last_revision
      })

    kept_revised = tx.keeps_rule("changed crossings get a new revision", is_revised and is_unused)
    proved require kept_revised

    is_in_step = casts.all_changes(before.casts, (cast, _, _) => after.is_in_step(cast))
      and transects.all_changes(before.transects, (_, was, now) => {
        was?.station == now?.station or [was?.station, now?.station].all(station => {
          cast = station?.cast else return true
          after.is_in_step(cast)
        })
      })

    tx.guard_rule("a cast is there just while it has a transect", is_in_step)

    if not tx.skips_proof {
      // The recorded crossings are exactly those of today's shorelines and transects.
      proved require if before.is_valid() { after.is_valid() }

      // A cast is there just while it has a transect.
      proved require if before.has_valid_casts() { after.has_valid_casts() }

      // A transect is never moved, and never joins or leaves a cast.
      proved require every name: Text {
        if before.transects.row(name) is some(was) and transects.row(name) is some(now) {
          now.line == was.line and now.station == was.station
        }
      }

      // A revision stands for one line and one set of crossings, for good.
      proved require after.follows(before)

      // A transect whose crossings have the places, dates and uncertainties that they had keeps
      // its revision, and so its rates.
      proved require every name: Text {
        if before.transects.row(name) is some(was) and transects.row(name) is some(now) {
          now == was or any shoreline: Text {
            not are_alike(before.crossings.row((name, shoreline)), crossings.row((name, shoreline)))
          }
        }
      }
    }
  }
}
