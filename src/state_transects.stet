// The baseline, and the changes that add or remove one transect.
part of state

pub fn State.baseline(self) -> Baseline? { @baselines.get(baseline_key) }

fn State.baseline_to_cast_from(self) -> Baseline {
  @baseline() else fail error.conflict("set the baseline first", code: "no_baseline")
}

pub fn State.set_baseline(edit self, take baseline: Baseline) {
  if @baseline() == baseline { return }
  if @transects.size() > 0 {
    fail error.conflict("transects are cast from the baseline", code: "baseline_fixed")
  }

  @baselines.put(baseline_key, baseline)
}

fn Baseline.passes(self, point: Point) -> Bool {
  claim result == point.is_along(@points)

  for i in 1..@points.size {
    if point.is_near(@points[i - 1], @points[i]) { return true }
  }

  false
}

// Returns false if the transect is already there. One can't be moved, since reports name it.
pub fn State.add_transect(edit self, name: Str, line: Line) -> Bool {
  claim if succeeds { @transects.row(name)?.line == line }

  if @transects.get(name) is some(transect) {
    if transect.line == line { return false }
    fail error.conflict("another transect has that name", code: "name_taken")
  }

  if not @baseline_to_cast_from().passes(line.start) {
    fail error.new(422, "a transect starts within 1 cm of the baseline", code: "off_baseline")
  }

  if @transects.size() >= max_transects {
    fail error.conflict("there's no room for more transects", code: "too_many_transects")
  }

  @last_revision += 1
  @transects.insert(name, Transect { line, revision: @last_revision })
  @add_crossings(name, line)
  true
}

// A cast goes when its last transect does.
pub fn State.remove_transect(edit self, name: Str) {
  station = error.found(@transects.get(name)).station
  @drop_transect(name)
  if station is some(it) and @transect_count(it.cast) == 0 { @casts.remove(it.cast) }
}

fn State.drop_transect(edit self, name: Str) {
  @transects.remove(name)
  _ = @crossings.remove_range(:under(name))
}
