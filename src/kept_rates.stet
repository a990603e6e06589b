// Keeps each transect's rates until its crossings change.
import ./dates { DateSpan, all_dates }
import ./shelf { KeptRates, Shelf }
import ./state { database, State }

pub locked port Kept = Shelf { find, keep }

// Returns none if there's no such transect. The revision and the crossings are read from one State,
// so a change in between can't file one revision's rates under another.
pub fn get(state: State, name: Str) -> KeptRates? {
  spec transect = state.transects.row(name)
  claim (result is none) == (transect is none)

  // Only the rates of a transect's own saved crossings are kept, and only under its revision.
  claim before Kept.keep(kept_name, kept_revision, fresh, _) {
    kept_name == name
      and transect?.revision == kept_revision
      and state.has_rates(name, all_dates, fresh.crossing_count, fresh.rates)
  }

  // What's served is what the shelf has under that name and revision.
  claim before Kept.find(sought_name, sought_revision) {
    sought_name == name and transect?.revision == sought_revision
  }

  claim if result is some(served) {
    (any Kept.find(_, _) returned found { found == served })
      or (any Kept.keep(_, _, _, _) returned found { found == served })
  }

  // Rates that are kept aren't worked out again.
  claim before State.work_out_rates(_, _, _) { last Kept.find returned none }

  revision = (try state.transects.get(name)).revision
  if Kept.find(name, revision) is some(kept) { return kept }

  (crossing_count, rates) = state.work_out_rates(name, all_dates)
  fresh = KeptRates { crossing_count, rates, computed_at: Clock.now() }
  Kept.keep(name, revision, fresh, database.state())
}

// Like `get`, for the crossings in a span. Only the rates for all dates are kept, since there's no
// end to the spans that can be asked for.
pub fn for_span(state: State, name: Str, span: DateSpan) -> KeptRates? {
  claim (result is none) == (state.transects.row(name) is none)
  claim if span == all_dates {
    any get(_, asked) returned kept { asked == name and kept == result }
  } else {
    get never called
      and if result is some(it) {
        state.has_rates(name, span, it.crossing_count, it.rates)
          and (it.crossing_count, it.rates) == state.work_out_rates(name, span)
      }
  }

  if span == all_dates { return get(state, name) }
  if not state.transects.has(name) { return none }
  (crossing_count, rates) = state.work_out_rates(name, span)
  KeptRates { crossing_count, rates, computed_at: Clock.now() }
}
