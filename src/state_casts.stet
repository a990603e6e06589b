// Changes that add or remove a whole cast of transects.
part of state

// It leaves room for a hyphen and five digits in a transect's name.
pub type CastName = Text where 1 <= it.size <= 94

// The name of the transect that's `index` spacings along. They sort in that order.
fn numbered_name(cast: CastName, index: Int) -> Name { "{cast}-{(index + 1).zero_pad(5)}" }

// How many transects the cast still has.
pub fn State.transect_count(self, cast: Str) -> Int { @transects.count_by(it => it.cast, cast) }

// The transects that the cast still has, with their names, in order along the baseline.
pub fn State.transects_of(self, cast: Str) -> List<(Text, Transect)> {
  @transects.all_with_key(it => it.cast, cast).to_list()
}

// Whether the cast is there just if it has a transect.
fn State.is_in_step(self, cast: Str) -> Bool { @casts.has(cast) == (@transect_count(cast) > 0) }

// Returns false if the cast is already there, even if some of its transects have been removed.
pub fn State.add_cast(edit self, cast: CastName, settings: Settings) -> Bool {
  if @casts.get(cast) is some(saved) {
    if saved == settings { return false }
    fail error.conflict("a cast of that name has other settings", code: "name_taken")
  }

  lines = @plan_cast(cast, settings)
  @casts.insert(cast, settings)
  @last_revision += 1
  for index, line in lines {
    name = numbered_name(cast, index)
    station = Station { cast, along_cm: index * settings.spacing_cm }
    @transects.insert(name, Transect { line, revision: @last_revision, station })
    @add_crossings(name, line)
  }

  true
}

// Returns a new cast's lines in order, or fails with the first refusal that applies.
fn State.plan_cast(self, cast: CastName, settings: Settings) -> List<Line> {
  path = Path.new(@baseline_to_cast_from().points)
  count = path.transect_count(settings.spacing_cm)
  room = max_transects - @transects.size()
  if count > room {
    fail error.with_sentence(
      error.conflict(code: "too_many_transects"),
      `the cast asks for {count} transects, and there's room for {room}`,
      [("count", count.with_commas()), ("room", room.with_commas())],
    )
  }

  for index in 0..count {
    name = numbered_name(cast, index)
    if @transects.has(name) {
      fail error.with_sentence(
        error.conflict(code: "name_taken"),
        `there's already a transect named {name}`,
        [("name", name)],
      )
    }
  }

  var lines = List<Line>()
  for index in 0..count {
    line = path.line_at(index * settings.spacing_cm, settings)
      else fail error.with_sentence(
        error.new(422, code: "cannot_cast"),
        `{name} can't be cast: its two baseline points are under 1 cm apart, or its end is out of range`,
        [("name", numbered_name(cast, index))],
      )

    lines.push(line)
  }

  lines
}

// Removes the cast, with the transects that it still has.
pub fn State.remove_cast(edit self, cast: Str) {
  if not @casts.has(cast) { fail error.not_found() }
  for name in @transects.all_with_key(it => it.cast, cast).keys() { @drop_transect(name) }
  @casts.remove(cast)
}
