// Holds the rates that have been worked out, with one entry for each transect. server/cached can't
// replace an entry, so there superseded rates would pile up, and then push out those still in use.
import ./rates { RateReport }
import ./state { State, max_transects }

data Entry { revision: Int, kept: RateReport }

// A removed transect's entry stays until the room is needed, since a download that began before the
// removal could put it back. With this much room, clearing those out frees about half or more.
const max_entries = 2 * max_transects

pub type Shelf { entries: Map<Text, Entry> = Map() }  // by transect
  claim @entries.size <= max_entries

pub fn Shelf.new() -> Shelf {
  claim every name: Text {
    every revision: Int { result.find(name, revision) is none }
  }

  Shelf {}
}

pub fn Shelf.find(self, name: Str, revision: Int) -> RateReport? {
  entry = try @entries.get(name)
  if entry.revision == revision { entry.kept } else { none }
}

// Keeps rates in place of an earlier revision's, and returns those to serve. If two callers have
// worked out the same ones, both get the first's. `today` is the latest State.
pub fn Shelf.keep(
  edit self,
  name: Str,
  revision: Int,
  kept: RateReport,
  today: State,
) -> RateReport {
  claim result == ((old self).find(name, revision) else kept)

  // They're kept, unless a later revision's are there, or it's full of rates that are in use.
  claim match (old @entries).get(name) {
    some(entry) => entry.revision > revision or @find(name, revision) == result
    none => @find(name, revision) == result
      or (@entries.size == max_entries
        and every other, entry in @entries { not today.has_superseded(other, entry.revision) })
  }

  // No rates are ever found under another transect or revision than their own.
  claim every other: Text {
    every at: Int {
      if @find(other, at) is some(found) {
        (old self).find(other, at) == found or (other == name and at == revision and found == kept)
      }
    }
  }

  // Rates are only dropped once their transect has been revised or removed.
  claim every other: Text {
    every at: Int {
      if (old self).find(other, at) is some(found) {
        @find(other, at) == found
          or (other == name and at < revision)
          or today.has_superseded(other, at)
      }
    }
  }

  if @entries.get(name) is some(entry) {
    if entry.revision == revision { return entry.kept }
    if entry.revision > revision { return kept }
  } else if @entries.size == max_entries {
    @entries.retain((other, entry) => not today.has_superseded(other, entry.revision))
    if @entries.size == max_entries { return kept }
  }

  @entries[name] = Entry { revision, kept }
  kept
}
