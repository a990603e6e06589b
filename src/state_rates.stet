// Reads a transect's crossings and rates, and says what they have to be in terms of what's saved.
part of state

// The pair's saved crossing, if it's dated inside the span.
spec fn State.crossing_in(self, span: DateSpan, transect: Text, shoreline: Text) -> Crossing? {
  crossing = try @crossings.row((transect, shoreline))
  if span.has(crossing.date) { crossing } else { none }
}

// Whether the list has the transect's crossings in the span under their shorelines' names, and no
// others.
spec fn State.lists_crossings(
  self,
  transect: Text,
  span: DateSpan,
  listed: [(Text, Crossing)],
) -> Bool {
  (every (name, crossing) in listed { @crossing_in(span, transect, name) == crossing })
    and every name: Text {
      if @crossing_in(span, transect, name) is some(crossing) { listed.has((name, crossing)) }
    }
}

// By date and then by name, so nothing is there twice.
spec fn is_in_order(listed: [(Text, Crossing)]) -> Bool {
  every j, (name, crossing) in listed {
    every i in 0..j {
      listed[i].1.date < crossing.date or (listed[i].1.date == crossing.date and listed[i].0 < name)
    }
  }
}

// Returns each of a transect's crossings in the span with its shoreline's name, by date and then by
// name.
pub fn State.crossings_of(self, transect: Str, span: DateSpan) -> List<(Text, Crossing)> {
  claim if span == all_dates { result.size == @crossings.count_in(:under(transect)) }
  claim @lists_crossings(transect, span, result) and is_in_order(result)

  rows = @crossings.all().under(transect).to_list()
  var found = rows.map(((key, crossing)) => (key.1, crossing))
  prove every (key, crossing) in rows { key.0 == transect and @crossings.row(key) == crossing }
  prove @lists_crossings(transect, all_dates, found)
  found.retain(((_, crossing)) => span.has(crossing.date))
  prove @lists_crossings(transect, span, found)
  prove every j in 0..found.size {
    every i in 0..j { found[i].0 < found[j].0 }
  }

  found.sort_by_int(((_, crossing)) => crossing.date.day_number())
  found
}

// Whether this is one of the transect's crossings in the span, and the one that counts for its
// date.
spec fn State.counts(self, transect: Text, span: DateSpan, crossing: Crossing) -> Bool {
  (any name: Text { are_alike(@crossing_in(span, transect, name), crossing) })
    and every name: Text {
      if @crossing_in(span, transect, name) is some(other) { not rates.outranks(other, crossing) }
    }
}

spec fn State.has_two_dates(self, transect: Text, span: DateSpan) -> Bool {
  any one: Text {
    any other: Text {
      @crossing_in(span, transect, one) is some(a)
        and @crossing_in(span, transect, other) is some(b)
        and a.date != b.date
    }
  }
}

// Whether these are the count and the rates of all of the transect's saved crossings in the span.
pub spec fn State.has_rates(self, name: Text, span: DateSpan, count: Int, found: Rates?) -> Bool {
  transect = @transects.row(name) else return false
  (if span == all_dates { count == @crossings.count_in(:under(name)) })
    and (if count < 2 { found is none })
    and (found is not none) == @has_two_dates(name, span)
    and if found is some(it) { @has_end_points(name, span, transect.line, it) }
}

// Whether the end-point rate runs between the crossings that count on the earliest and the latest
// dates that the span has a crossing for.
spec fn State.has_end_points(
  self,
  transect: Text,
  span: DateSpan,
  line: Line,
  found: Rates,
) -> Bool {
  (every name: Text {
    if @crossing_in(span, transect, name) is some(it) { found.earliest <= it.date <= found.latest }
  })
    and any first: Crossing {
      any last: Crossing {
        @counts(transect, span, first)
          and @counts(transect, span, last)
          and found.runs_between(line, first, last)
      }
    }
}

// Returns how many crossings a transect has in the span, and their rates.
pub fn State.work_out_rates(self, name: Str, span: DateSpan) -> (Int, Rates?) {
  claim @has_rates(name, span, result.0, result.1)

  claim result.0 == @crossings_of(name, span).size

  // Those that count are picked from every one of those crossings, and from no others.
  claim if @transects.row(name) is some(transect) {
    result.1
      == rates.rates_of(transect.line, @crossings_of(name, span).map(((_, crossing)) => crossing))
  }

  line = (@transects.get(name) else panic("the caller has found the transect")).line
  listed = @crossings_of(name, span)
  crossings = listed.map(((_, crossing)) => crossing)
  found = rates.rates_of(line, crossings)
  proof listed_rates_are_saved_rates(self, name, span, line, listed, crossings, found)
  (crossings.size, found)
}

proof fn listed_rates_are_saved_rates(
  state: State,
  name: Text,
  span: DateSpan,
  line: Line,
  listed: [(Text, Crossing)],
  crossings: [Crossing],
  found: Rates?,
) {
  require state.lists_crossings(name, span, listed)
  require crossings == listed.map(((_, crossing)) => crossing)
  require if found is some(it) {
    it.has_end_points(line, crossings)
      and every crossing in crossings { it.earliest <= crossing.date <= it.latest }
  }

  claim if found is some(it) { state.has_end_points(name, span, line, it) }

  prove every it: Crossing {
    if it.counts_among(crossings) { state.counts(name, span, it) }
  }
}

// Whether each crossing that `other` has for the transect is here too, under any shoreline's name,
// or is outranked by one that is.
spec fn State.covers(self, other: State, transect: Text) -> Bool {
  every their_name: Text {
    if other.crossings.row((transect, their_name)) is some(theirs) {
      any name: Text {
        @crossings.row((transect, name)) is some(ours)
          and (are_alike(ours, theirs) or rates.outranks(ours, theirs))
      }
    }
  }
}

// No rate depends on what the shorelines are called, on how they came to be saved, or on a crossing
// that's farther out than another of its date.
pub proof fn same_shore_has_same_rates(one: State, other: State, transect: Text, span: DateSpan) {
  require one.transects.row(transect) is some(placed)
    and other.transects.row(transect)?.line == placed.line
  require one.covers(other, transect), other.covers(one, transect)
  claim if one.work_out_rates(transect, span) returns ours {
    if other.work_out_rates(transect, span) returns theirs { ours.1 == theirs.1 }
  }

  if one.transects.row(transect) is some(placed) {
    rates.only_what_counts_matters(
      placed.line,
      one.crossings_of(transect, span).map(((_, crossing)) => crossing),
      other.crossings_of(transect, span).map(((_, crossing)) => crossing),
    )
  }
}

// Whether this has just those of `all`'s shorelines that are dated inside the span, as they are
// there. It doesn't use `DateSpan.has`, so that it checks that too.
spec fn State.has_only_span(self, all: State, span: DateSpan) -> Bool {
  every name: Text {
    if all.shorelines.row(name) is some(shoreline)
        and (if span.since is some(since) { since <= shoreline.date })
        and (if span.until is some(until) { shoreline.date <= until }) {
      identical(@shorelines.row(name), shoreline)
    } else {
      @shorelines.row(name) is none
    }
  }
}

// A span's crossings and rates are those that there would be if only its shorelines had been
// uploaded.
pub proof fn span_is_as_if_uploaded_alone(all: State, only: State, transect: Text, span: DateSpan) {
  require all.is_valid(), only.is_valid(), only.has_only_span(all, span)
  require all.transects.row(transect) is some(placed)
    and only.transects.row(transect)?.line == placed.line

  spec asked = all.crossings_of(transect, span)
  spec alone = only.crossings_of(transect, all_dates)
  claim asked.size == alone.size
  claim every i in 0..asked.size {
    asked[i].0 == alone[i].0 and are_alike(asked[i].1, alone[i].1)
  }

  claim if all.work_out_rates(transect, span) returns ours {
    if only.work_out_rates(transect, all_dates) returns theirs { ours == theirs }
  }

  prove every name: Text {
    are_alike(all.crossing_in(span, transect, name), only.crossing_in(all_dates, transect, name))
  } by {
    saved_crossings_match(all, only, transect, name, span)
  }

  alike_lists_match(asked, alone)
  if all.transects.row(transect) is some(placed) {
    rates.only_what_counts_matters(
      placed.line,
      asked.map(((_, crossing)) => crossing),
      alone.map(((_, crossing)) => crossing),
    )
  }
}

proof fn saved_crossings_match(
  all: State,
  only: State,
  transect: Text,
  name: Text,
  span: DateSpan,
) {
  require all.is_recorded_right(transect, name), only.is_recorded_right(transect, name)
  require only.has_only_span(all, span)
  require all.transects.row(transect) is some(placed)
    and only.transects.row(transect)?.line == placed.line
  claim are_alike(
    all.crossing_in(span, transect, name),
    only.crossing_in(all_dates, transect, name),
  )

  if all.transects.row(transect) is some(placed) and only.shorelines.row(name) is some(shore) {
    both_alike(
      all.crossings.row((transect, name)),
      only.crossings.row((transect, name)),
      crossing_of(placed.line, shore),
    )
  }
}

proof fn both_alike(one: Crossing?, other: Crossing?, third: Crossing?) {
  require are_alike(one, third), are_alike(other, third)
  claim are_alike(one, other)
}

spec fn has_all_alike(listed: [(Text, Crossing)], others: [(Text, Crossing)]) -> Bool {
  every other in others {
    any it in listed { it.0 == other.0 and are_alike(it.1, other.1) }
  }
}

proof fn alike_lists_match(one: [(Text, Crossing)], other: [(Text, Crossing)]) {
  require is_in_order(one), is_in_order(other), has_all_alike(one, other), has_all_alike(other, one)
  claim one.size == other.size
  claim every i in 0..one.size { one[i].0 == other[i].0 and are_alike(one[i].1, other[i].1) }

  if one.size > 0 and other.size > 0 { alike_lists_match(one[1..], other[1..]) }
}
