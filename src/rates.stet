// How fast the shore moves along a transect. Whether and where a shoreline crosses is decided
// exactly, but a transect's length is seldom whole, so distances and rates are worked out in
// floats.
part rates_proofs

import json { Json }
import time { Date }
import ./geometry { Fraction, Line }

const days_per_year = 365.25

// In centimetres, up to 100 km. It can't be 0, which would give one shoreline infinite weight.
pub type Uncertainty = Int where 1 <= it <= 10_000_000

// Where one shoreline crosses one transect.
pub data Crossing { date: Date, uncertainty_cm: Uncertainty, at: Fraction }

// Whether neither is a crossing, or they agree in place, date and uncertainty.
pub spec fn are_alike(one: Crossing?, other: Crossing?) -> Bool {
  a = one else return other is none
  other is some(b)
    and a.date == b.date
    and a.uncertainty_cm == b.uncertainty_cm
    and geometry.is_same_place(a.at, b.at)
}

// Whether it's a change to go from the one crossing to the other.
pub fn differ(one: Crossing?, other: Crossing?) -> Bool {
  claim result == not are_alike(one, other)

  (some(a), some(b)) = (one, other) else return one != other
  a.date != b.date or a.uncertainty_cm != b.uncertainty_cm or not a.at.is_at(b.at)
}

// A distance or a rate, as it's reported.
pub type Hundredths = Decimal(2)

// A positive rate is away from the baseline.
pub data Rates is Json {
  earliest: Date,
  latest: Date,
  end_point_cm_per_year: Hundredths,
  weighted_cm_per_year: Hundredths,
}

// What's reported of one transect, for all dates or for a span of them.
pub data RateReport { crossing_count: Int, rates: Rates?, computed_at: Moment }
pub RateReport is Json { writes_null = true }

// Whether `a` counts rather than `b`: they share a date, and it's nearer the transect's start, or
// is at the very same place and less uncertain.
pub spec fn outranks(a: Crossing, b: Crossing) -> Bool {
  a.date == b.date
    and geometry.is_no_later(a.at, b.at)
    and if geometry.is_same_place(a.at, b.at) { a.uncertainty_cm < b.uncertainty_cm }
}

// Whether this is one of the crossings, and the one that counts for its date.
pub spec fn Crossing.counts_among(self, crossings: [Crossing]) -> Bool {
  (any other in crossings { are_alike(other, self) })
    and every other in crossings { not outranks(other, self) }
}

// Whether `rate` is, to a thousandth, the centimetres from one crossing to the other for each year
// between them. It shares nothing with the code that it checks.
spec fn is_speed(rate: F64, line: Line, first: Crossing, last: Crossing) -> Bool {
  (width, height) = (line.end.x - line.start.x, line.end.y - line.start.y)
  length = F64(width * width + height * height).sqrt()
  share = F64(last.at.part) / F64(last.at.whole) - F64(first.at.part) / F64(first.at.whole)
  days = F64(time.days_between(first.date, last.date))
  (rate - share * length * 365.25 / days).abs() <= 0.001
}

// Whether the dates and the end-point rate are those of these two crossings.
pub spec fn Rates.runs_between(self, line: Line, first: Crossing, last: Crossing) -> Bool {
  opaque
  @earliest == first.date and @latest == last.date and first.date < last.date and any rate: F64 {
    is_speed(rate, line, first, last)
      and Hundredths.from_float(rate, :half_even) == @end_point_cm_per_year
  }
}

// Whether the end-point rate runs between the crossings that count on the two dates.
pub spec fn Rates.has_end_points(self, line: Line, crossings: [Crossing]) -> Bool {
  any first: Crossing {
    any last: Crossing {
      first.counts_among(crossings)
        and last.counts_among(crossings)
        and @runs_between(line, first, last)
    }
  }
}

// Returns none unless the crossings have at least two dates.
pub fn rates_of(line: Line, crossings: [Crossing]) -> Rates? {
  claim if crossings.size < 2 { result is none }
  claim (result is none) == every a in crossings {
    every b in crossings { a.date == b.date }
  }

  claim if result is some(rates) {
    every crossing in crossings { rates.earliest <= crossing.date <= rates.latest }
  }

  claim if result is some(rates) { rates.has_end_points(line, crossings) }

  counted = one_for_each_date(crossings)
  [first, .., last] = counted else return none
  found = Rates {
    earliest: first.date,
    latest: last.date,
    end_point_cm_per_year: rounded(end_point_rate(line, first, last)),
    weighted_cm_per_year: weighted_rate(line, counted, first.date),
  }

  prove found.runs_between(line, first, last)
  found
}

// Returns the crossings that count, by date. Their places are in lowest terms, since two ways of
// writing one place can give different floats.
fn one_for_each_date(crossings: [Crossing]) -> List<Crossing> {
  claim result.strictly_sorted((a, b) => a.date < b.date)
  claim every it in result { it.counts_among(crossings) and it.at.is_in_lowest_terms() }
  claim every crossing in crossings {
    any it in result { it.date == crossing.date }
  }

  var ranked = copy crossings
  ranked.sort_with(is_ranked_before)
  prove every j in 0..ranked.size {
    every i in 0..j {
      ranked[i].date <= ranked[j].date and not outranks(ranked[j], ranked[i])
    }
  }

  proof first_of_each_date_counts(ranked)
  ranked.dedup_by(it => it.date)
  prove every it in ranked { it.counts_among(crossings) }
  counted = ranked.map(it => Crossing { ..it, at: it.at.in_lowest_terms() })
  prove every i in 0..ranked.size { counted[i].counts_among(crossings) } by {
    alike_counts_too(ranked[i], counted[i], crossings)
  }

  counted
}

// By date, with the one that counts first.
fn is_ranked_before(a: Crossing, b: Crossing) -> Bool {
  claim result == (a.date < b.date or outranks(a, b))

  if a.date != b.date { return a.date < b.date }
  if a.at.is_at(b.at) { a.uncertainty_cm < b.uncertainty_cm } else { a.at.is_before(b.at) }
}

fn end_point_rate(line: Line, first: Crossing, last: Crossing) -> F64 {
  require first.date < last.date
  claim is_speed(result, line, first, last)

  // A retreat is never reported as an advance, nor the other way round.
  claim if last.distance(line) <= first.distance(line) { result <= 0.0 }
  claim if last.distance(line) >= first.distance(line) { result >= 0.0 }

  spec days = time.days_between(first.date, last.date)
  proof speed_is_close(first.at.to_float(), last.at.to_float(), line.length(), F64(days))
  (last.distance(line) - first.distance(line)) / last.years_since(first.date)
}

proof fn speed_is_close(from: F64, to: F64, length: F64, days: F64) {
  require 0.0 <= from <= 1.001, 0.0 <= to <= 1.001
  require 0.0 <= length <= 15_000_000.0, 1.0 <= days <= 7_000_000.0

  spec rate = (to * length - from * length) / (days / 365.25)
  claim (rate - (to - from) * length * 365.25 / days).abs() <= 0.001
}

// The least-squares slope of distance against time, with weights of 1 / uncertainty².
fn weighted_rate(line: Line, crossings: [Crossing], since: Date) -> Hundredths {
  total_weight = crossings.sum(it => it.weight())
  mean_years = crossings.sum(it => it.weight() * it.years_since(since)) / total_weight
  mean_distance = crossings.sum(it => it.weight() * it.distance(line)) / total_weight

  // The means are taken off first, since the difference of two large sums would lose digits.
  var covariance = 0.0, variance = 0.0
  for crossing in crossings {
    years = crossing.years_since(since) - mean_years
    covariance += crossing.weight() * years * (crossing.distance(line) - mean_distance)
    variance += crossing.weight() * years * years
  }

  rounded(covariance / variance)
}

fn Crossing.weight(self) -> F64 { 1.0 / F64(@uncertainty_cm * @uncertainty_cm) }

fn Crossing.years_since(self, date: Date) -> F64 {
  F64(time.days_between(date, @date)) / days_per_year
}

// In centimetres from the line's start.
pub fn Crossing.distance(self, line: Line) -> F64 { @at.to_float() * line.length() }

// No rate is faster than a whole transect in a day, so every rate fits, as does every position.
pub fn rounded(value: F64) -> Hundredths {
  Hundredths.from_float(value, :half_even) else panic("a position or a rate is finite and in range")
}
