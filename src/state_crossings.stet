// Keeps the saved crossings in step with the transects and the shorelines.
part of state

// Whether `found` is where the line first meets the shoreline, or none if they don't meet.
spec fn Shoreline.is_crossed_at(self, line: Line, found: Crossing?) -> Bool {
  trace.is_first_crossing(line, found?.at, @trace.points, @trace.points.size - 1)
    and if found is some(it) { it.date == @date and it.uncertainty_cm == @uncertainty_cm }
}

fn Shoreline.crossing(self, line: Line) -> Crossing? {
  claim @is_crossed_at(line, result)

  Crossing { date: @date, uncertainty_cm: @uncertainty_cm, at: try @trace.first_crossing(line) }
}

fn crossing_of(line: Line, shoreline: Shoreline?) -> Crossing? { shoreline?.crossing(line) }

// Whether the pair has a recorded crossing just when they cross, and it's the right one.
spec fn State.is_recorded_right(self, transect: Text, shoreline: Text) -> Bool {
  recorded = @crossings.row((transect, shoreline))
  match @transects.row(transect) {
    some(it) => are_alike(recorded, crossing_of(it.line, @shorelines.row(shoreline)))
    none => recorded is none
  }
}

// What `is_valid` means on the map. A saved crossing may have come from a trace that has since been
// corrected, but it's still the first place where today's trace meets the transect.
pub proof fn saved_crossing_is_exact(state: State, transect: Text, shoreline: Text) {
  require state.is_valid()

  spec saved = state.crossings.row((transect, shoreline))
  claim match (state.transects.row(transect), state.shorelines.row(shoreline)) {
    (some(placed), some(shore)) => shore.is_crossed_at(placed.line, saved)
    else => saved is none
  }

  prove state.is_recorded_right(transect, shoreline)
  if state.transects.row(transect) is some(placed)
      and state.shorelines.row(shoreline) is some(shore) {
    if saved is some(kept) and shore.crossing(placed.line) is some(found) {
      trace.same_place_is_first(placed.line, found.at, kept.at, shore.trace.points)
    }
  }
}

// Records where each shoreline crosses a new transect.
fn State.add_crossings(edit self, name: Str, line: Line) {
  claim identical(self, State { ..old self, crossings: @crossings })
  claim every transect: Text {
    every shoreline: Text {
      @crossings.row((transect, shoreline))
        == if transect == name {
          crossing_of(line, @shorelines.row(shoreline))
            else (old @crossings).row((transect, shoreline))
        } else {
          (old @crossings).row((transect, shoreline))
        }
    }
  }

  shorelines = @shorelines.all().keys()
  for done, shoreline_name in shorelines {
    invariant every transect: Text {
      every shoreline: Text {
        @crossings.row((transect, shoreline))
          == if transect == name and shorelines[..done].has(shoreline) {
            crossing_of(line, @shorelines.row(shoreline))
              else (old @crossings).row((transect, shoreline))
          } else {
            (old @crossings).row((transect, shoreline))
          }
      }
    }

    found = @shorelines.read(shoreline_name, it => it.crossing(line))
      else panic("the shoreline was just listed")
    if found is some(crossing) { @crossings.put((name, shoreline_name), crossing) }
  }
}

// Whether the pair's crossing is up to date, and the transect was revised just if that changed it.
spec fn State.is_updated(self, before: State, transect: Text, shoreline: Text) -> Bool {
  was = before.transects.row(transect) else return false
  found = crossing_of(was.line, @shorelines.row(shoreline))
  if are_alike(before.crossings.row((transect, shoreline)), found) {
    @is_untouched(before, transect, shoreline)
  } else {
    @transects.row(transect) == Transect { ..was, revision: @last_revision }
      and @crossings.row((transect, shoreline)) == found
  }
}

spec fn State.is_untouched(self, before: State, transect: Text, shoreline: Text) -> Bool {
  @transects.row(transect) == before.transects.row(transect)
    and @crossings.row((transect, shoreline)) == before.crossings.row((transect, shoreline))
}

// Brings one shoreline's crossings up to date, once it has been added, corrected or removed.
fn State.update_crossings(edit self, name: Str) {
  claim identical(@shorelines, old @shorelines) and identical(@baselines, old @baselines)
  claim @last_revision == old @last_revision + 1
  claim every transect: Text {
    if (old @transects).row(transect) is none {
      @is_untouched(old self, transect, name)
    } else {
      @is_updated(old self, transect, name)
    }
  }

  claim every transect: Text {
    every other: Text {
      other == name or @crossings.row((transect, other)) == (old @crossings).row((transect, other))
    }
  }

  shoreline = @shorelines.get(name)
  @last_revision += 1
  transects = @transects.all().keys()
  for done, transect_name in transects {
    invariant every i in 0..done { @is_updated(old self, transects[i], name) }
    invariant every transect: Text {
      transects[..done].has(transect) or @is_untouched(old self, transect, name)
    }

    transect = @transects.get(transect_name) else panic("the transect was just listed")
    found = crossing_of(transect.line, shoreline)
    if not rates.differ(@crossings.get((transect_name, name)), found) { continue }
    match found {
      some(crossing) => @crossings.put((transect_name, name), crossing)
      none => @crossings.remove((transect_name, name))
    }

    @transects.put(transect_name, Transect { ..transect, revision: @last_revision })
  }
}
