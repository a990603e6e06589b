// Changes that add, correct or remove a shoreline.
part of state

// Whether this shoreline is now as given, the others are as they were, and so is each transect that
// it neither crossed nor crosses.
spec fn State.changes_just(self, before: State, name: Text, shoreline: Shoreline?) -> Bool {
  identical(@shorelines.row(name), shoreline)
    and @shorelines.differs_only_at(before.shorelines, name)
    and every transect: Text {
      if before.crossings.row((transect, name)) is none
          and @crossings.row((transect, name)) is none {
        @has_same_crossings(before, transect)
      }
    }
}

pub fn State.check_shoreline_name(self, name: Str, may_replace: Bool) {
  if @shorelines.has(name) and not may_replace {
    fail error.new(412, "there's already a shoreline of that name", code: "name_taken")
  }
}

// Adds a shoreline or replaces it. Returns whether it's new.
pub fn State.put_shoreline(
  edit self,
  name: Str,
  take shoreline: Shoreline,
  may_replace: Bool,
) -> Bool {
  claim succeeds
    == if old @shorelines.has(name) { may_replace } else { old @shorelines.size() < max_shorelines }
  claim if succeeds { @changes_just(old self, name, old shoreline) }
  claim if fails { identical(self, old self) }

  // No survey is lost to an upload that wasn't meant to replace one.
  claim may_replace or every saved: Text {
    (old @shorelines).row(saved) is none
      or identical(@shorelines.row(saved), (old @shorelines).row(saved))
  }

  @check_shoreline_name(name, may_replace)
  is_new = not @shorelines.has(name)
  if is_new and @shorelines.size() >= max_shorelines {
    fail error.conflict("there's no room for more shorelines", code: "too_many_shorelines")
  }

  @shorelines.put(name, shoreline)
  @update_crossings(name)
  is_new
}

// Changes what's given, and returns the shoreline as it then is.
pub fn State.correct_shoreline(
  edit self,
  name: Str,
  date: Date?,
  uncertainty_cm: Uncertainty?,
) -> Shoreline {
  claim succeeds == old @shorelines.has(name)
  claim if succeeds and (old @shorelines).row(name) is some(was) {
    @changes_just(old self, name, result)
      and result.date == (date else was.date)
      and result.uncertainty_cm == (uncertainty_cm else was.uncertainty_cm)
      and identical(result.trace, was.trace)
      and identical(result.file, was.file)
  }

  var shoreline = error.found(@shorelines.get(name))
  shoreline.date = date else shoreline.date
  shoreline.uncertainty_cm = uncertainty_cm else shoreline.uncertainty_cm
  @shorelines.put(name, shoreline)
  @update_crossings(name)
  shoreline
}

pub fn State.remove_shoreline(edit self, name: Str) {
  claim succeeds == old @shorelines.has(name)
  claim if succeeds { @changes_just(old self, name, none) }

  if not @shorelines.has(name) { fail error.not_found() }
  @shorelines.remove(name)
  @update_crossings(name)
}
