// Uploading, correcting and removing shorelines.
import tasks
import server/scenarios {
  anonymous, count_files_containing, kill, power_loss, set_disk_fault, start, wait,
}
import /src/main { with_server }
import ./client {
  correct, crossings, end_point_rate, everything, expect_refusal, expect_repeat_of, if_free,
  names_of, put_baseline, put_transect, rates_of, rates_text, saved_date, shore, straight_baseline,
  upload, with_key,
}
import ./coasts { survey_coast, survey_t }

with scenarios

test "a shoreline's file is kept as it was sent, until it's replaced or removed" {
  with_server(() => {
    expect upload("s", "2000-01-01", shore(500)).status() == 201
    power_loss()
    start([])
    expect anonymous().get("/shorelines/s/trace").body == shore(500)
    expect anonymous().get("/shorelines").text_at("shorelines.0.date") == "2000-01-01"

    expect upload("s", "2001-01-01", shore(600), 30).status() == 200
    expect anonymous().get("/shorelines/s/trace").body == shore(600)
    expect anonymous().get("/shorelines/s").int_at("uncertainty_cm") == 30

    expect anonymous().delete("/shorelines/s").status() == 204
    expect anonymous().delete("/shorelines/s").status() == 404
    expect anonymous().get("/shorelines/s/trace").status() == 404
    wait(1m)
    expect count_files_containing("x,y\n") == 0
  })
}

test "a bad upload is refused, and leaves the old shoreline" {
  with_server(() => {
    _ = upload("s", "2000-01-01", shore(500))
    expect upload("s", "2001-02-30", shore(600)).status() == 400
    expect upload("s", "2001-01-01", shore(600), 0).status() == 400
    expect anonymous().put("/shorelines/s", shore(600), :text).status() == 400
    refusal = upload("s", "2001-01-01", "x,y\n1,2\n3,4.5\n")
    expect refusal.status() == 400 and refusal.contains("line 3")
    expect anonymous().get("/shorelines/s/trace").body == shore(500)
  })
}

test "an upload that has arrived is saved, even if its client then hangs up" {
  with_server(() => {
    set_disk_fault(:slow(2s))
    reply = upload("a", "2000-06-01", shore(500), by: anonymous().with_timeout(1s))
    expect reply.end is not :status(_)
    set_disk_fault(:ok)
    wait(1m)
    expect saved_date("a") == "2000-06-01"
  })
}

test "a shoreline's date or uncertainty can be corrected without its file" {
  with_server(() => {
    survey_coast()
    expect end_point_rate("west") == "25.00"
    expect correct("new", `{"date":"2008-01-01"}`).int_at("uncertainty_cm") == 100
    expect end_point_rate("west") == "12.50"

    _ = upload("middle", "2004-01-01", shore(900))
    expect rates_of("west").json_at("rates.weighted_cm_per_year") == "12.50"
    expect correct("new", `{"uncertainty_cm":10000000}`).text_at("date") == "2008-01-01"
    expect rates_of("west").json_at("rates.weighted_cm_per_year") == "100.00"

    expect correct("new", `{"uncertainty_cm":0}`).status() == 400
    expect correct("new", `{"date":null}`).status() == 400
    expect correct("missing", `{"date":"2008-01-01"}`).status() == 404
    expect anonymous().get("/shorelines/new/trace").body == shore(600)
  })
}

test "whatever fails, a correction is saved whole or not at all" {
  with_server(() => {
    _ = put_baseline()
    _ = put_transect("a", 100)
    _ = upload("s", "2000-01-01", shore(500))
    reply = simulate(() => upload("s", "2001-01-01", shore(600)))

    is_corrected = anonymous().get("/shorelines/s").text_at("date") == "2001-01-01"
    y = if is_corrected { 600 } else { 500 }
    expect is_corrected or reply.end is not :status(200)
    expect anonymous().get("/shorelines/s/trace").body == shore(y)
    expect crossings("a") == ["s {y}.00"]
  })
}

type Change = add | replace | redate | remove

// Everything that's served about the shoreline "s", and about a transect that it crosses.
fn served_about_s() -> Text {
  record = anonymous().get("/shorelines/s")
  file = anonymous().get("/shorelines/s/trace")
  expect file.status() == record.status()
  saved = if record.status() == 404 { "none" } else { "{record.text_at("date")} {file.body}" }
  "{saved}; {crossings("west").join(", ")}; {end_point_rate("west")}"
}

test "whatever fails, a shoreline's file, crossings and rates change together or not at all" {
  set_time_limit(120s)
  change = each(Change.all)
  with_server(() => {
    survey_coast()
    if change != :add { _ = upload("s", "2008-01-01", shore(900)) }
    before = served_about_s()
    reply = simulate(() => match change {
      :add | :replace => upload("s", "2008-01-01", shore(100))
      :redate => correct("s", `{"date":"2016-01-01"}`)
      :remove => anonymous().delete("/shorelines/s")
    })

    changed = match change {
      :add | :replace => "2008-01-01 {shore(100)}; old 500.00, new 600.00, s 100.00; -50.00"
      :redate => "2016-01-01 {shore(900)}; old 500.00, new 600.00, s 900.00; 25.00"
      :remove => "none; old 500.00, new 600.00; 25.00"
    }

    after = served_about_s()
    expect after == changed or (after == before and reply.end is not :status(200 | 201 | 204))

    // What has been served doesn't go back.
    power_loss()
    start([])
    expect served_about_s() == after
  })
}

test "an upload with If-None-Match: * is saved only under a free name" {
  with_server(() => {
    survey_t()
    kept = rates_of("t").body
    wait(1m)
    (date, file) = ("2020-06-01", shore(3600))
    expect_refusal(upload("a", date, file, by: if_free()), 412, "name_taken")
    expect saved_date("a") == "2000-06-01" and rates_of("t").body == kept
    expect anonymous().get("/shorelines/a/trace").body == shore(4000)

    first = upload("b", date, file, by: if_free(with_key("k")))
    expect first.status() == 201
    expect rates_text("t") == "2 2000-06-01 2020-06-01 -20.00 -20.00"
    expect_repeat_of(first, upload("b", date, file, by: if_free(with_key("k"))))
    kill()
    start([])
    expect_repeat_of(first, upload("b", date, file, by: if_free(with_key("k"))))
    expect_refusal(upload("b", date, file, by: if_free()), 412, "name_taken")

    _ = anonymous().delete("/shorelines/b")
    expect upload("b", date, file, by: if_free()).status() == 201
    expect upload("b", date, file).status() == 200
  })
}

test "of several surveys that are sent at once for one free name, just one is saved" {
  set_time_limit(120s)
  senders = each(2, 16)  // Two can be tried in many more orders.
  with_server(() => {
    survey_t()
    statuses = simulate(only: [], () => tasks.map_index(senders, i => {
      upload("c", "{2001 + i}-06-01", shore(5000 + i), by: if_free()).status()
    }))

    saved = statuses.find(201) else panic("none was saved")
    expect statuses.count(status => status == 412) == senders - 1
    expect saved_date("c") == "{2001 + saved}-06-01"
    expect anonymous().get("/shorelines/c/trace").body == shore(5000 + saved)
    expect crossings("t") == ["a 4000.00", "c {5000 + saved}.00"]
    wait(1m)
    expect count_files_containing("x,y\n") == 2
  })
}

test "an upload is refused just if its name is in use and a line of If-None-Match is *" {
  values = each("*", "*\n*", "\"a\"\n*", `"*"`, `"a", *`, "**", `W/"a"`, "").split('\n').list()
  with_server(() => {
    survey_coast()
    for i, (name, y) in [("new", 600), ("new", 900), ("s", 900), ("s", 800)] {
      var client = with_key("k{i}")
      for value in values { client.headers.push(("if-none-match", value)) }
      is_taken = names_of("shorelines").has(name)
      before = everything()
      expect upload(name, "2004-01-01", "x,y\n1,2\n", by: client).status() == 400

      reply = upload(name, "2004-01-01", shore(y), by: client)
      if is_taken and values.has("*") {
        expect_refusal(reply, 412, "name_taken")
        expect everything() == before
        expect client.put("/baseline", straight_baseline).status() == 204
      } else {
        expect reply.status() == if is_taken { 200 } else { 201 }
        expect anonymous().get("/shorelines/{name}/trace").body == shore(y)
      }
    }
  })
}

test "a name that's in use gets its 412 even when there's no room for the file" {
  with_server(() => {
    survey_coast()
    set_disk_fault(:full)
    expect_refusal(upload("new", "2008-01-01", shore(900), by: if_free()), 412, "name_taken")
    expect upload("s", "2008-01-01", shore(900), by: if_free()).status() == 507
  })
}

test "If-None-Match: * stops neither a repeat, a correction nor a removal" {
  with_server(() => {
    survey_t()
    first = upload("b", "2020-06-01", shore(3600), by: with_key("k"))
    expect first.status() == 201
    expect_repeat_of(first, upload("b", "2020-06-01", shore(3600), by: if_free(with_key("k"))))

    expect if_free().patch("/shorelines/b", `{"date":"2040-06-01"}`).status() == 200
    expect rates_text("t") == "2 2000-06-01 2040-06-01 -10.00 -10.00"
    expect if_free().delete("/shorelines/b").status() == 204 and rates_text("t") == "1"
  })
}
