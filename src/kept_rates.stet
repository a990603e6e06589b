// Keeps each transect's rates until its crossings change.
import ./dates { DateSpan, all_dates }
import ./rates { RateReport }
import ./shelf { Shelf }
import ./state { database, State }

pub locked port Kept = Shelf { find, keep }

// Whether the report has the count and both rates of the transect's saved crossings in the span.
spec fn is_report_of(report: RateReport, state: State, name: Text, span: DateSpan) -> Bool {
  state.has_rates(name, span, report.crossing_count, report.rates)
    and (report.crossing_count, report.rates) == state.work_out_rates(name, span)
}

fn fresh_report(state: State, name: Str, span: DateSpan) -> RateReport {
  claim is_report_of(result, state, name, span)

  (crossing_count, rates) = state.work_out_rates(name, span)
  RateReport { crossing_count, rates, computed_at: Clock.now() }
}

// Returns none if there's no such transect. The revision and the crossings are read from one State,
// so a change in between can't file one revision's rates under another.
pub fn get(state: State, name: Str) -> RateReport? {
  spec transect = state.transects.row(name)
  claim (result is none) == (transect is none)

  // Only the rates of a transect's own saved crossings are kept, and only under its revision.
  claim before Kept.keep(kept_name, kept_revision, fresh, _) {
    kept_name == name
      and transect?.revision == kept_revision
      and is_report_of(fresh, state, name, all_dates)
  }

  // What's served is what the shelf has under that name and revision.
  claim before Kept.find(sought_name, sought_revision) {
    sought_name == name and transect?.revision == sought_revision
  }

  claim if result is some(served) {
    (any Kept.find(_, _) returned found { found == served })
      or (any Kept.keep(_, _, _, _) returned found { found == served })
  }

  // Rates that are kept aren't worked out again.
  claim before State.work_out_rates(_, _, _) { last Kept.find returned none }

  revision = (try state.transects.get(name)).revision
  if Kept.find(name, revision) is some(kept) { return kept }

  fresh = fresh_report(state, name, all_dates)
  Kept.keep(name, revision, fresh, database.state())
}

// Like `get`, for the crossings in a span. Only the rates for all dates are kept, since there's no
// end to the spans that can be asked for.
pub fn for_span(state: State, name: Str, span: DateSpan) -> RateReport? {
  claim (result is none) == (state.transects.row(name) is none)
  claim if span == all_dates {
    any get(_, asked) returned kept { asked == name and kept == result }
  } else {
    get never called and if result is some(it) { is_report_of(it, state, name, span) }
  }

  if span == all_dates { return get(state, name) }
  if not state.transects.has(name) { return none }
  fresh_report(state, name, span)
}
