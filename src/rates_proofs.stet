// Why the rates depend on just the crossings that count.
part of rates

// Whether each of `others` is among the crossings, or is outranked by one of them.
pub spec fn covers(crossings: [Crossing], others: [Crossing]) -> Bool {
  every other in others {
    any crossing in crossings { are_alike(crossing, other) or outranks(crossing, other) }
  }
}

// Neither rate depends on the crossings' order, on how their places are written, or on one that's
// outranked.
pub proof fn only_what_counts_matters(line: Line, one: [Crossing], other: [Crossing]) {
  require covers(one, other), covers(other, one)
  claim rates_of(line, one) == rates_of(line, other)

  spec a = one_for_each_date(one)
  spec b = one_for_each_date(other)

  // The two lists have the same members, and both are by date, so they're the same list.
  prove every x in b { a.has(x) } by { counts_in_both(other, one, x) }
  prove every x in a { b.has(x) } by { counts_in_both(one, other, x) }
  same_members_sorted(a, b, (x, y) => x.date < y.date)
}

proof fn counts_in_both(one: [Crossing], other: [Crossing], x: Crossing) {
  require covers(one, other), covers(other, one), x.counts_among(one), x.at.is_in_lowest_terms()
  claim one_for_each_date(other).has(x)

  spec b = one_for_each_date(other)
  prove x.counts_among(other)
  prove every y in b {
    if y.date == x.date { y == x }
  } by {
    geometry.lowest_terms_are_unique(x.at, y.at)
  }
}

proof fn alike_counts_too(one: Crossing, other: Crossing, crossings: [Crossing]) {
  require one.counts_among(crossings), are_alike(one, other)
  claim other.counts_among(crossings)
}

proof fn first_of_each_date_counts(ranked: [Crossing]) {
  require every j in 0..ranked.size {
    every i in 0..j {
      ranked[i].date <= ranked[j].date and not outranks(ranked[j], ranked[i])
    }
  }

  spec kept = ranked.deduped_by(it => it.date)
  claim kept.strictly_sorted((a, b) => a.date < b.date)
  claim every it in kept {
    ranked.has(it) and every other in ranked { not outranks(other, it) }
  }

  claim every other in ranked {
    any it in kept { it.date == other.date }
  }

  if ranked.size > 0 { first_of_each_date_counts(ranked[..ranked.size - 1]) }
}
