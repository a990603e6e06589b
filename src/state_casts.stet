// Changes that add or remove a whole cast of transects.
part of state

// It leaves room for a hyphen and five digits in a transect's name.
pub type CastName = Text where 1 <= it.size <= 94

// The name of the transect that's `index` spacings along. They sort in that order.
fn numbered_name(cast: CastName, index: Int) -> Name { "{cast}-{(index + 1).zero_pad(5)}" }

// How many transects the cast still has.
pub fn State.transect_count(self, cast: Str) -> Int { @transects.count_by(it => it.cast, cast) }

// The transects that the cast still has, with their names, in order along the baseline.
pub fn State.transects_of(self, cast: Str) -> List<(Text, Transect)> {
  @transects.all_with_key(it => it.cast, cast).to_list()
}

// Whether the cast is there just if it has a transect.
fn State.is_in_step(self, cast: Str) -> Bool { @casts.has(cast) == (@transect_count(cast) > 0) }

// Whether the baseline, the shorelines and the other casts are as they were, and so is each
// transect that neither was nor is part of this cast, with its crossings and its revision.
spec fn State.changes_just_cast(self, before: State, cast: Text) -> Bool {
  identical(@baselines, before.baselines)
    and identical(@shorelines, before.shorelines)
    and @casts.differs_only_at(before.casts, cast)
    and every name: Text {
      before.is_in_cast(name, cast)
        or (before.transects.row(name) is none and @is_in_cast(name, cast))
        or @has_same_crossings(before, name)
    }
}

spec fn State.is_in_cast(self, name: Text, cast: Text) -> Bool {
  @transects.row(name)?.station?.cast == cast
}

spec fn State.has_valid_casts(self) -> Bool {
  every cast: Text {
    @casts.has(cast) == any name: Text { @is_in_cast(name, cast) }
  }
}

// Whether the cast has the transect that's `index` spacings along, on this line.
spec fn State.has_station(
  self,
  cast: CastName,
  settings: Settings,
  index: Int,
  line: Line,
) -> Bool {
  @transects.row(numbered_name(cast, index)) is some(transect)
    and transect.line == line
    and transect.station is some(station)
    and station.cast == cast
    and station.along_cm == index * settings.spacing_cm
}

// Returns false if the cast is already there, even if some of its transects have been removed.
pub fn State.add_cast(edit self, cast: CastName, settings: Settings) -> Bool {
  claim if fails or not result { identical(self, old self) }
  claim if succeeds {
    @casts.row(cast) == settings and @changes_just_cast(old self, cast)
  }

  claim if succeeds and result { @transects.size() <= max_transects }

  // A new cast has every one of its transects, and no others.
  claim if succeeds and result and (old self).plan_cast(cast, settings) returns planned {
    @transects.size() == old @transects.size() + planned.size
      and every index, line in planned { @has_station(cast, settings, index, line) }
  }

  if @casts.get(cast) is some(saved) {
    if saved == settings { return false }
    fail error.conflict("a cast of that name has other settings", code: "name_taken")
  }

  lines = @plan_cast(cast, settings)
  @casts.insert(cast, settings)
  @last_revision += 1
  for index, line in lines {
    invariant @transects.size() == old @transects.size() + index
    invariant every i in 0..index { @has_station(cast, settings, i, lines[i]) }

    name = numbered_name(cast, index)
    station = Station { cast, along_cm: index * settings.spacing_cm }
    @transects.insert(name, Transect { line, revision: @last_revision, station })
    @add_crossings(name, line)
  }

  prove @has_station(cast, settings, 0, lines[0]) and @is_in_cast(numbered_name(cast, 0), cast)
  true
}

// Returns a new cast's lines in order, or fails with the first refusal that applies.
fn State.plan_cast(self, cast: CastName, settings: Settings) -> List<Line> {
  claim if succeeds { 1 <= result.size <= max_transects - @transects.size() }

  // Each could be sent by hand, since that's the one test that a Line's type doesn't make.
  claim if succeeds {
    @baseline() is some(baseline) and every line in result { line.start.is_along(baseline.points) }
  }

  path = Path.new(@baseline_to_cast_from().points)
  count = path.transect_count(settings.spacing_cm)
  room = max_transects - @transects.size()
  if count > room {
    fail error.with_sentence(
      error.conflict(code: "too_many_transects"),
      `the cast asks for {count} transects, and there's room for {room}`,
      [("count", count.with_commas()), ("room", room.with_commas())],
    )
  }

  for index in 0..count {
    name = numbered_name(cast, index)
    if @transects.has(name) {
      fail error.with_sentence(
        error.conflict(code: "name_taken"),
        `there's already a transect named {name}`,
        [("name", name)],
      )
    }
  }

  var lines = List<Line>()
  for index in 0..count {
    line = path.line_at(index * settings.spacing_cm, settings)
      else fail error.with_sentence(
        error.new(422, code: "cannot_cast"),
        `{name} can't be cast: its two baseline points are under 1 cm apart, or its end is out of range`,
        [("name", numbered_name(cast, index))],
      )

    lines.push(line)
  }

  lines
}

spec fn State.has_nothing_of(self, transect: Text) -> Bool {
  @transects.row(transect) is none
    and every shoreline: Text { @crossings.row((transect, shoreline)) is none }
}

// Removes the cast, with the transects that it still has.
pub fn State.remove_cast(edit self, cast: Str) {
  claim succeeds == old @casts.has(cast)
  claim @last_revision == old @last_revision
  claim if succeeds { not @casts.has(cast) and @changes_just_cast(old self, cast) }
  claim if succeeds {
    every name: Text {
      if (old self).is_in_cast(name, cast) { @has_nothing_of(name) }
    }
  }

  if not @casts.has(cast) { fail error.not_found() }
  names = @transects.all_with_key(it => it.cast, cast).keys()
  for done, name in names {
    invariant every other: Text {
      if names[..done].has(other) {
        @has_nothing_of(other)
      } else {
        @has_same_crossings(old self, other)
      }
    }

    @drop_transect(name)
  }

  @casts.remove(cast)
}
