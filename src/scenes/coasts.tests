// The coasts that several subjects' scenes start from.
import ./client { put_baseline, put_line, put_transect, shore, upload }

// The baseline, and the transect t, which runs 90 m out to sea from its middle.
pub fn place_t() {
  _ = put_baseline()
  _ = put_line("t", 5000, 0, 5000, 9000)
}

// Adds a straight shoreline that's dated 1 June.
pub fn survey(name: Str, year: Int, y: Int, uncertainty_cm: Int = 100) {
  expect upload(name, "{year}-06-01", shore(y), uncertainty_cm).status() == 201
}

// The transect t, and the shoreline a, which crosses it at 40 m.
pub fn survey_t() {
  place_t()
  survey("a", 2000, 4000)
}

// Two transects, which both advance by 25 cm a year.
pub fn survey_coast() {
  _ = put_baseline()
  _ = put_transect("west", 100)
  _ = put_transect("east", 900)
  _ = upload("old", "2000-01-01", shore(500))
  _ = upload("new", "2004-01-01", shore(600))
}
