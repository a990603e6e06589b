// What a transect's revision stands for, and so why rates can be kept under it.
part of state

// Whether the transect has been revised or removed since it had this revision.
pub fn State.has_superseded(self, name: Str, revision: Int) -> Bool {
  claim if @transects.row(name) is some(transect) and transect.revision == revision { not result }
  claim if @transects.row(name) is none and revision <= @last_revision { result }

  revision <= @last_revision and @transects.get(name)?.revision != revision
}

spec fn State.has_same_crossings(self, other: State, name: Text) -> Bool {
  @transects.row(name) == other.transects.row(name) and every shoreline: Text {
    @crossings.row((name, shoreline)) == other.crossings.row((name, shoreline))
  }
}

// Whether each transect is just as it was in `earlier`, or has a revision that was made since.
spec fn State.follows(self, earlier: State) -> Bool {
  earlier.last_revision <= @last_revision and every name: Text {
    if @transects.row(name) is some(transect) {
      transect.revision > earlier.last_revision or @has_same_crossings(earlier, name)
    }
  }
}

// `State.rules` has this for one change, so it holds across any number of them.
pub proof fn follows_is_transitive(first: State, second: State, third: State) {
  require second.follows(first), third.follows(second)
  claim third.follows(first)
}

// Rates that were kept under a revision are those of the line and the crossings that the transect
// has whenever it has that revision.
pub proof fn same_revision_has_same_crossings(earlier: State, later: State, name: Text) {
  require earlier.is_valid(), later.follows(earlier)
  claim if earlier.transects.row(name) is some(was) and later.transects.row(name) is some(now) {
    if now.revision == was.revision { later.has_same_crossings(earlier, name) }
  }
}

// Rates that were dropped as superseded are never wanted again.
pub proof fn superseded_is_final(earlier: State, later: State, name: Text, revision: Int) {
  require later.follows(earlier), earlier.has_superseded(name, revision)
  claim later.transects.row(name)?.revision != revision
}
