// How fast the shore moves along a transect. Whether and where a shoreline crosses is decided
// exactly, but a transect's length is seldom whole, so distances and rates are worked out in
// floats.
import json { Json }
import time { Date }
import ./geometry { Fraction, Line }

const days_per_year = 365.25

// In centimetres, up to 100 km. It can't be 0, which would give one shoreline infinite weight.
pub type Uncertainty = Int where 1 <= it <= 10_000_000

// Where one shoreline crosses one transect.
pub data Crossing { date: Date, uncertainty_cm: Uncertainty, at: Fraction }

// Whether neither is a crossing, or they agree in place, date and uncertainty.
pub spec fn are_alike(one: Crossing?, other: Crossing?) -> Bool {
  a = one else return other is none
  other is some(b)
    and a.date == b.date
    and a.uncertainty_cm == b.uncertainty_cm
    and geometry.is_same_place(a.at, b.at)
}

// Whether it's a change to go from the one crossing to the other.
pub fn differ(one: Crossing?, other: Crossing?) -> Bool {
  claim result == not are_alike(one, other)

  (some(a), some(b)) = (one, other) else return one != other
  a.date != b.date or a.uncertainty_cm != b.uncertainty_cm or not a.at.is_at(b.at)
}

// A distance or a rate, as it's reported.
pub type Hundredths = Decimal(2)

// A positive rate is away from the baseline.
pub data Rates is Json {
  earliest: Date,
  latest: Date,
  end_point_cm_per_year: Hundredths,
  weighted_cm_per_year: Hundredths,
}

// Returns none unless the crossings have at least two dates.
pub fn rates_of(line: Line, crossings: [Crossing]) -> Rates? {
  claim if crossings.size < 2 { result is none }
  claim (result is none) == every a in crossings {
    every b in crossings { a.date == b.date }
  }

  claim if result is some(rates) {
    every crossing in crossings { rates.earliest <= crossing.date <= rates.latest }
  }

  claim if result is some(rates) {
    any first in crossings {
      any last in crossings {
        first.date == rates.earliest
          and last.date == rates.latest
          and rates.end_point_cm_per_year == end_point_rate(line, first, last)
      }
    }
  }

  first = try crossings.min_by(it => (it.date.day_number(), it.uncertainty_cm))
  last = try crossings.min_by(it => (-it.date.day_number(), it.uncertainty_cm))
  if first.date == last.date { return none }
  Rates {
    earliest: first.date,
    latest: last.date,
    end_point_cm_per_year: end_point_rate(line, first, last),
    weighted_cm_per_year: weighted_rate(line, crossings, first.date),
  }
}

fn end_point_rate(line: Line, first: Crossing, last: Crossing) -> Hundredths {
  rounded((last.distance(line) - first.distance(line)) / last.years_since(first.date))
}

// The least-squares slope of distance against time, with weights of 1 / uncertainty².
fn weighted_rate(line: Line, crossings: [Crossing], since: Date) -> Hundredths {
  total_weight = crossings.sum(it => it.weight())
  mean_years = crossings.sum(it => it.weight() * it.years_since(since)) / total_weight
  mean_distance = crossings.sum(it => it.weight() * it.distance(line)) / total_weight

  // The means are taken off first, since the difference of two large sums would lose digits.
  var covariance = 0.0, variance = 0.0
  for crossing in crossings {
    years = crossing.years_since(since) - mean_years
    covariance += crossing.weight() * years * (crossing.distance(line) - mean_distance)
    variance += crossing.weight() * years * years
  }

  rounded(covariance / variance)
}

fn Crossing.weight(self) -> F64 { 1.0 / F64(@uncertainty_cm * @uncertainty_cm) }

fn Crossing.years_since(self, date: Date) -> F64 {
  F64(time.days_between(date, @date)) / days_per_year
}

// In centimetres from the line's start.
pub fn Crossing.distance(self, line: Line) -> F64 { @at.to_float() * line.length() }

// No rate is faster than a whole transect in a day, so every rate fits, as does every position.
pub fn rounded(value: F64) -> Hundredths {
  Hundredths.from_float(value, :half_even) else panic("a position or a rate is finite and in range")
}
