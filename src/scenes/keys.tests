// Writes that are sent under an idempotency key.
import tasks
import server/scenarios {
  Reply, TestClient, anonymous, count_files_containing, kill, move_clock, power_loss,
  set_disk_fault, start, wait,
}
import /src/main { with_server }
import ./client {
  cast_north, correct, everything, expect_repeat_of, if_free, north_settings, saved_date, shore,
  straight_baseline, upload, with_key,
}
import ./coasts { place_t, survey_coast }

with scenarios

fn upload_with_key() -> Reply { upload("a", "2000-06-01", shore(4000), by: with_key("k")) }

test "a retried upload undoes neither a correction nor a removal" {
  with_server(() => {
    place_t()
    first = upload_with_key()
    expect first.status() == 201
    expect correct("a", `{"date":"2001-06-01"}`).status() == 200
    expect_repeat_of(first, upload_with_key())
    expect saved_date("a") == "2001-06-01"

    kill()
    start([])
    expect_repeat_of(first, upload_with_key())
    expect saved_date("a") == "2001-06-01"

    expect anonymous().delete("/shorelines/a").status() == 204
    expect_repeat_of(first, upload_with_key())
    expect anonymous().get("/shorelines/a").status() == 404
  })
}

test "another upload is refused under a used key, and wins without one" {
  with_server(() => {
    place_t()
    file = shore(4000)
    expect upload_with_key().status() == 201
    expect upload("a", "2010-06-01", file, by: with_key("k")).status() == 409
    expect saved_date("a") == "2000-06-01"
    expect upload("a", "2010-06-01", file).status() == 200
    expect saved_date("a") == "2010-06-01"

    stale = anonymous().with_header("if-match", `"stale"`)
    expect upload("a", "2011-06-01", file, by: stale).status() == 200
  })
}

// Every route that saves something, and for an upload, every part that it may differ in.
type Write =
  | add
  | replace
  | replace_with_other_date
  | replace_with_other_uncertainty
  | replace_with_other_file
  | redate
  | remove
  | add_transect
  | remove_transect
  | set_baseline
  | add_cast
  | add_cast_with_other_length
  | remove_cast

fn Write.send(self, by: TestClient) -> Reply {
  match self {
    :add => upload("s", "2008-01-01", shore(900), by: by)
    :replace => upload("new", "2008-01-01", shore(900), by: by)
    :replace_with_other_date => upload("new", "2008-01-02", shore(900), by: by)
    :replace_with_other_uncertainty => upload("new", "2008-01-01", shore(900), 101, by)
    :replace_with_other_file => upload("new", "2008-01-01", shore(901), by: by)
    :redate => by.patch("/shorelines/new", `{"date":"2016-01-01"}`)
    :remove => by.delete("/shorelines/new")
    :add_transect => by.put("/transects/middle", `{"start":{"x":5,"y":0},"end":{"x":5,"y":1000}}`)
    :remove_transect => by.delete("/transects/east")
    :set_baseline => by.put("/baseline", straight_baseline)
    :add_cast => by.put("/casts/south", north_settings)
    :add_cast_with_other_length => by.put("/casts/south", north_settings.replace("9000", "8000"))
    :remove_cast => by.delete("/casts/north")
  }
}

test "for a day, any write's repeat gets the first reply, and changes nothing" {
  write = each(Write.all)
  with_server(() => {
    survey_coast()
    _ = cast_north()
    first = write.send(with_key("k"))
    expect first.status() is 200 | 201 | 204

    // Undo it, whichever it was.
    _ = anonymous().delete("/shorelines/s")
    _ = anonymous().delete("/transects/middle")
    _ = anonymous().delete("/casts/south")
    survey_coast()
    _ = cast_north()
    power_loss()
    start([])
    move_clock(23h)

    before = everything()
    repeat = write.send(with_key("k"))
    expect_repeat_of(first, repeat)
    expect repeat.contains("x-already-done") and everything() == before

    move_clock(1h)
    late = write.send(with_key("k"))
    expect late.status() == first.status() and not late.contains("x-already-done")
  })
}

test "any other write under a used key gets 409, and changes nothing" {
  first = each(Write.all)
  with_server(() => {
    survey_coast()
    _ = cast_north()
    expect first.send(with_key("k")).status() is 200 | 201 | 204
    before = everything()
    for other in Write.all {
      if other != first { expect other.send(with_key("k")).status() == 409 }
    }

    expect everything() == before
  })
}

test "a refused upload changes nothing, and leaves its key free" {
  with_server(() => {
    survey_coast()
    before = everything()
    expect upload("new", "2008-01-01", "x,y\n0,9\n\n999,9\n", by: with_key("k")).status() == 400
    set_disk_fault(:full)
    expect Write.replace.send(with_key("k")).status() == 507
    set_disk_fault(:ok)
    expect everything() == before
    expect Write.add.send(with_key("k")).status() == 201
  })
}

test "a repeated upload gets the first reply even when the disk is full" {
  with_server(() => {
    first = upload_with_key()
    set_disk_fault(:full)
    expect Write.add.send(anonymous()).status() == 507
    expect_repeat_of(first, upload_with_key())
  })
}

test "an upload that races its own retry and a correction is done once" {
  client = each(with_key("k"), if_free(with_key("k")))
  with_server(() => {
    statuses = simulate(only: [], () => tasks.map_index(3, i => {
      status = upload("a", "2000-06-01", shore(4000), by: client).status()
      if i == 0 { expect correct("a", `{"date":"2001-06-01"}`).status() == 200 }
      status
    }))

    wait(1m)
    expect statuses == [201, 201, 201] and saved_date("a") == "2001-06-01"
    expect count_files_containing("x,y\n") == 1
  })
}

test "whatever fails, an upload and its key are saved together or not at all" {
  with_server(() => {
    _ = simulate(upload_with_key)
    is_saved = correct("a", `{"date":"2001-06-01"}`).status() == 200
    expect upload_with_key().status() == 201
    expect saved_date("a") == if is_saved { "2001-06-01" } else { "2000-06-01" }
    expect anonymous().get("/shorelines/a/trace").body == shore(4000)
  })
}
