import big { Integer }
import ./geometry { Point }

// It's 100 m long, and slants.
const line = Line { start: Point { x: 0, y: 0 }, end: Point { x: 6000, y: 8000 } }

fn crossing(date: Str, distance: Int, uncertainty_cm: Uncertainty = 100) -> Crossing {
  Crossing {
    date: Date.parse(date) else panic("that's a date"),
    uncertainty_cm,
    at: Fraction { part: distance, whole: 10_000 },
  }
}

// Returns the end-point rate and the weighted one.
fn both(crossings: [Crossing]) -> Text {
  rates = rates_of(line, crossings) else return "none"
  "{rates.end_point_cm_per_year} {rates.weighted_cm_per_year}"
}

test "there's no rate without two dates" {
  expect both([]) == "none"
  expect both([crossing("2000-01-01", 500)]) == "none"
  expect both([crossing("2000-01-01", 500), crossing("2000-01-01", 900)]) == "none"
}

test "a shore advances, retreats or stands still" {
  expect both([crossing("2000-01-01", 500), crossing("2004-01-01", 900)]) == "100.00 100.00"
  expect both([crossing("2004-01-01", 500), crossing("2000-01-01", 900)]) == "-100.00 -100.00"
  expect both([crossing("2000-01-01", 500), crossing("2004-01-01", 500)]) == "0.00 0.00"
}

// With weights 4, 4 and 1, the means are 24/9 years and 2800/9 cm, and the slope is 275/6.
test "the regression trusts the surer shorelines, and the end-point rate ignores the middle" {
  expect both([
    crossing("2008-01-01", 400, 200),
    crossing("2000-01-01", 150),
    crossing("2004-01-01", 450),
  ]) == "31.25 45.83"
}

test "of crossings on one date, the nearest counts, and of those the least uncertain" {
  expect both([
    crossing("2008-01-01", 9000, 1),
    crossing("2000-01-01", 200, 1),
    crossing("2000-01-01", 150, 101),
    crossing("2000-01-01", 150),
    crossing("2004-01-01", 450),
    crossing("2004-01-01", 450),
    crossing("2008-01-01", 400, 200),
  ]) == "31.25 45.83"
}

test "a crossing that's nearer by too little for a float to see still counts" {
  (date, whole) = (Date { year: 2004, month: 1, day: 1 }, 200_000_000_000_000_000)
  near = Crossing { date, uncertainty_cm: 200, at: Fraction { part: whole / 10, whole } }
  far = Crossing { date, uncertainty_cm: 50, at: Fraction { part: whole / 10 + 1, whole } }
  ends = [crossing("2000-01-01", 2000), crossing("2020-01-01", 1600)]
  expect near.distance(line) == far.distance(line)
  expect both(ends + [far, near]) == "-20.00 -14.10"
  expect both(ends + [far]) == "-20.00 9.68"
}

// A centimetre in eight years is just between two hundredths, so a float's last bit decides it.
test "a rate doesn't depend on which of two shorelines at one place comes first" {
  for distance in 1000..1100 {
    (before, short) = (crossing("2000-01-01", distance - 1), crossing("2008-01-01", distance))
    scale = 10_000_000_000_001
    long = Crossing { ..short, at: Fraction { part: distance * scale, whole: 10_000 * scale } }
    expect both([before, long, short]) == both([before, short, long])
    expect both([before, long]) == both([before, short])
  }
}

test "the fastest rate there can be is reported" {
  longest = Line { start: Point { x: 0, y: 0 }, end: Point { x: 10_000_000, y: 10_000_000 } }
  crossings = [crossing("9999-12-30", 0, 1), crossing("9999-12-31", 10_000, 10_000_000)]
  rates = rates_of(longest, crossings) else panic("there are two dates")
  expect rates.end_point_cm_per_year == 5_165_415_036.57
  expect rates.weighted_cm_per_year == 5_165_415_036.57
}

test rounded {
  0.004    => 0.00
  0.006    => 0.01
  -0.006   => -0.01
  0.125    => 0.12
  0.375    => 0.38
  -12.3449 => -12.34
}

// A fraction's terms can have more digits than a float does.
test "the end-point rate agrees with exact arithmetic" (first: Crossing, last: Crossing) {
  days = time.days_between(first.date, last.date)
  rates = rates_of(line, [first, last]) else {
    expect days == 0
    return
  }

  moved = Integer.from_int(last.at.part)
    .mul_int(first.at.whole)
    .sub(Integer.from_int(first.at.part).mul_int(last.at.whole))
  run = Integer.from_int(days).mul_int(first.at.whole).mul_int(last.at.whole)

  // In ten-thousandths of a centimetre a year, so rounding to hundredths moves it by up to 50.
  exact = moved.mul_int(10_000 * 3_652_500).div_rounded(run, :half_even)?.to_int()
  expect exact is some(it) and (rates.end_point_cm_per_year.units * 100 - it).abs() <= 50
}

type Distance = Int where 0 <= it <= 10_000
data Sample { date: Date, distance: Distance, uncertainty: Uncertainty }
type Samples = List<Sample> where it.size <= 8

// The slope in hundredths of a centimetre a year, as the weighted mean of every pair's slope, in
// whole numbers. Each weight is multiplied by all of the squared uncertainties.
fn exact_weighted_rate(samples: [Sample]) -> Int? {
  var rise = Integer.from_int(0), run = Integer.from_int(0)
  for i, a in samples {
    for j, b in samples[..i] {
      days = time.days_between(a.date, b.date)
      var weight = Integer.from_int(days)
      for k, other in samples {
        if k != i and k != j {
          weight = weight.mul_int(other.uncertainty * other.uncertainty)
        }
      }

      rise = rise.add(weight.mul_int(b.distance - a.distance))
      run = run.add(weight.mul_int(days))
    }
  }

  (try rise.mul_int(36_525).div_rounded(run, :half_even)).to_int()
}

// Compares the weighted rate with that of just the samples that count.
fn expect_exact_weighted_rate(samples: [Sample]) {
  var counted = List<Sample>()
  for sample in samples.sorted_by(it => (it.distance, it.uncertainty)) {
    if not counted.any(it => it.date == sample.date) { counted.push(sample) }
  }

  crossings = samples.map(it => Crossing {
    date: it.date,
    uncertainty_cm: it.uncertainty,
    at: Fraction { part: it.distance, whole: 10_000 },
  })

  match (rates_of(line, crossings), exact_weighted_rate(counted)) {
    // A float may land on the other side of a half.
    (some(rates), some(exact)) => expect (rates.weighted_cm_per_year.units - exact).abs() <= 1
    (rates, exact) => expect rates is none and exact is none
  }
}

test "the weighted rate agrees with exact arithmetic, to within its last digit" (samples: Samples) {
  expect_exact_weighted_rate(samples)
}

type Few = Int where 1 <= it <= 4
type Sightings = List<(Few, Few, Few)> where it.size <= 12

test "the weighted rate is right where many share a date or a place" (sightings: Sightings) {
  expect_exact_weighted_rate(sightings.map(((year, place, doubt)) => Sample {
    date: Date { year: 2000 + year * year, month: 6, day: 1 },
    distance: 1000 * place,
    uncertainty: 50 * doubt,
  }))
}
