// What a transect's rates have to be, in terms of the saved crossings.
part of state

// Whether no saved crossing of the transect is better than this shoreline's, and it's the first by
// name of those that are as good.
spec fn State.is_best(
  self,
  transect: Text,
  shoreline: Text,
  is_better: fn(Crossing, Crossing) -> Bool,
) -> Bool {
  @crossings.row((transect, shoreline)) is some(best) and every name: Text {
    if @crossings.row((transect, name)) is some(other) {
      if name < shoreline { is_better(best, other) } else { not is_better(other, best) }
    }
  }
}

spec fn State.has_two_dates(self, transect: Text) -> Bool {
  any one: Text {
    any other: Text {
      @crossings.row((transect, one)) is some(a)
        and @crossings.row((transect, other)) is some(b)
        and a.date != b.date
    }
  }
}

// Whether these are the count and the rates of all of the transect's saved crossings.
pub spec fn State.has_rates(self, name: Text, count: Int, found: Rates?) -> Bool {
  transect = @transects.row(name) else return false
  count == @crossings.count_in(:under(name))
    and (if count < 2 { found is none })
    and (found is not none) == @has_two_dates(name)
    and if found is some(it) { @has_end_points(name, transect.line, it) }
}

spec fn State.has_end_points(self, transect: Text, line: Line, found: Rates) -> Bool {
  any earliest: Text {
    any latest: Text { @are_end_points(transect, line, found, earliest, latest) }
  }
}

// Whether the end-point rate runs between these two shorelines, and they're the ones to take.
spec fn State.are_end_points(
  self,
  transect: Text,
  line: Line,
  found: Rates,
  earliest: Text,
  latest: Text,
) -> Bool {
  @is_best(transect, earliest, rates.is_better_start)
    and @is_best(transect, latest, rates.is_better_end)
    and @crossings.row((transect, earliest)) is some(first)
    and @crossings.row((transect, latest)) is some(last)
    and found.runs_between(line, first, last)
}

// Whether the list has the transect's saved crossings under their shorelines' names, and no others.
spec fn State.lists_crossings(self, transect: Text, listed: [(Text, Crossing)]) -> Bool {
  (every (name, crossing) in listed { @crossings.row((transect, name)) == crossing })
    and every name: Text {
      if @crossings.row((transect, name)) is some(crossing) { listed.has((name, crossing)) }
    }
}

// By date and then by name, so nothing is there twice.
spec fn is_in_order(listed: [(Text, Crossing)]) -> Bool {
  every j, (name, crossing) in listed {
    every i in 0..j {
      listed[i].1.date < crossing.date or (listed[i].1.date == crossing.date and listed[i].0 < name)
    }
  }
}

proof fn best_listed_is_best_saved(
  state: State,
  transect: Text,
  listed: [(Text, Crossing)],
  crossings: [Crossing],
  at: Int,
) {
  require state.lists_crossings(transect, listed), is_in_order(listed)
  require crossings == listed.map(((_, crossing)) => crossing), 0 <= at < listed.size
  claim if rates.is_best(crossings, at, rates.is_better_start) {
    state.is_best(transect, listed[at].0, rates.is_better_start)
  }

  claim if rates.is_best(crossings, at, rates.is_better_end) {
    state.is_best(transect, listed[at].0, rates.is_better_end)
  }
}

proof fn listed_rates_are_saved_rates(
  state: State,
  name: Text,
  line: Line,
  listed: [(Text, Crossing)],
  crossings: [Crossing],
  found: Rates?,
) {
  require state.lists_crossings(name, listed), is_in_order(listed)
  require crossings == listed.map(((_, crossing)) => crossing)
  require if found is some(it) { it.has_end_points(line, crossings) }
  claim if found is some(it) { state.has_end_points(name, line, it) }

  if found is some(it) {
    prove every i, first in crossings {
      every j, last in crossings {
        if rates.is_best(crossings, i, rates.is_better_start)
            and rates.is_best(crossings, j, rates.is_better_end)
            and it.runs_between(line, first, last) {
          state.are_end_points(name, line, it, listed[i].0, listed[j].0)
        }
      }
    } by {
      best_listed_is_best_saved(state, name, listed, crossings, i)
      best_listed_is_best_saved(state, name, listed, crossings, j)
    }
  }
}

spec fn State.has_same_crossings(self, other: State, name: Text) -> Bool {
  @transects.row(name) == other.transects.row(name) and every shoreline: Text {
    @crossings.row((name, shoreline)) == other.crossings.row((name, shoreline))
  }
}

// Whether each transect is just as it was in `earlier`, or has a revision that was made since.
spec fn State.follows(self, earlier: State) -> Bool {
  earlier.last_revision <= @last_revision and every name: Text {
    if @transects.row(name) is some(transect) {
      transect.revision > earlier.last_revision or @has_same_crossings(earlier, name)
    }
  }
}

// `State.rules` has this for one change, so it holds across any number of them.
pub proof fn follows_is_transitive(first: State, second: State, third: State) {
  require second.follows(first), third.follows(second)
  claim third.follows(first)
}

// Rates that were kept under a revision are those of the line and the crossings that the transect
// has whenever it has that revision.
pub proof fn same_revision_has_same_crossings(earlier: State, later: State, name: Text) {
  require earlier.is_valid(), later.follows(earlier)
  claim if earlier.transects.row(name) is some(was) and later.transects.row(name) is some(now) {
    if now.revision == was.revision { later.has_same_crossings(earlier, name) }
  }
}

// Rates that were dropped as superseded are never wanted again.
pub proof fn superseded_is_final(earlier: State, later: State, name: Text, revision: Int) {
  require later.follows(earlier), earlier.has_superseded(name, revision)
  claim later.transects.row(name)?.revision != revision
}
