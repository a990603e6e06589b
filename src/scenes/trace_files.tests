// What an upload's file may hold.
import server/scenarios { Reply, anonymous, wait }
import /src/main { with_server }
import ./client { crossings, everything, expect_refusal, rates_of, rates_text, shore, upload }
import ./coasts { place_t, survey_t }

with scenarios

// A shore that has lost 20 m in the middle, with these notes on lines 3 and 4.
fn noted_shore(first: Str, second: Str) -> Text {
  "x,y,note\n0,4000,dune\n2000,4000,{first}\n5000,2000,{second}\n10000,4000,dune\n"
}

fn expect_overrun(reply: Reply, line: Int) {
  expect_refusal(reply, 400, "bad_request", "line {line} ")
  expect reply.contains("a cell can't run past the end of its line")
}

test "a file with an empty line between two stretches is refused, and replaces nothing" {
  line_end = each("\n", "\r\n")
  with_server(() => {
    survey_t()
    kept = rates_of("t").body
    wait(1m)

    file = "x,y\n0,4000\n4000,4000\n\n6000,6000\n10000,6000\n".replace("\n", line_end)
    for name in ["a", "b"] {
      refusal = upload(name, "2000-06-01", file)
      expect refusal.status() == 400 and refusal.contains("line 4 ")
      expect refusal.contains("upload separate stretches as separate shorelines")
    }

    expect crossings("t") == ["a 4000.00"] and rates_of("t").body == kept
    expect anonymous().get("/shorelines/a/trace").body == shore(4000)
    expect anonymous().get("/shorelines/b").status() == 404
  })
}

test "empty lines are harmless before the first point and after the last, but not in a cell" {
  with_server(() => {
    place_t()
    expect upload("a", "2000-06-01", "x,y\n\n0,4000\n10000,4000\n\n\n").status() == 201
    noted = "x,y,note\n0,4000,\"one\n\ntwo\"\n10000,4000,\n"
    expect_overrun(upload("b", "2000-06-01", noted), 2)
    expect crossings("t") == ["a 4000.00"]
  })
}

test "a file with ditto marks is refused, and replaces nothing" {
  line_end = each("\n", "\r\n")
  with_server(() => {
    survey_t()
    before = everything()
    file = noted_shore(`"`, `"`).replace("\n", line_end)
    for name in ["a", "b"] { expect_overrun(upload(name, "2020-06-01", file), 3) }
    expect everything() == before and rates_of("t").json_at("rates") == "null"
    expect anonymous().get("/shorelines/a/trace").body == shore(4000)
  })
}

test "a quoted cell is read if it ends on its own line, and that goes for the header too" {
  with_server(() => {
    survey_t()
    file = noted_shore(`""""`, `"scarp, fresh"`)
    expect_overrun(upload("b", "2020-06-01", file.replace("note", "\"field\nnote\"")), 1)
    expect upload("b", "2020-06-01", file).status() == 201
    expect crossings("t") == ["a 4000.00", "b 2000.00"]
    expect rates_text("t") == "2 2000-06-01 2020-06-01 -100.00 -100.00"
  })
}

// A shore at y = 3600, in a file with this many columns.
fn wide_shore(columns: Int) -> Text {
  names = List.filled_by(columns - 2, i => ",note{i}").join("")
  blanks = ",".repeat(columns - 2)
  "x,y{names}\n0,3600{blanks}\n10000,3600{blanks}\n"
}

test "all of a file has to be valid CSV in UTF-8, with at most 100 columns" {
  files = [
    (concat(["x,y,n,n\n0,3600,,\n10000,3600,,\n"]), "line 1"),
    (concat(["x,y\n0,3600\n  \n10000,3600\n"]), "line 3"),
    (concat(["x,y,note\n0,3600,caf", [0xE9], "\n10000,3600,\n"]), "UTF-8"),
    (wide_shore(101).into_bytes(), "line 1"),
  ]

  with_server(() => {
    survey_t()
    before = everything()
    target = "/shorelines/b?date=2020-06-01&uncertainty_cm=100"
    for (file, fault) in files {
      expect_refusal(anonymous().call_with_bytes("PUT", target, file), 400, "bad_request", fault)
    }

    expect everything() == before
    expect upload("b", "2020-06-01", wide_shore(100)).status() == 201
    expect rates_text("t") == "2 2000-06-01 2020-06-01 -20.00 -20.00"
  })
}

test "a column doesn't split a trace into stretches" {
  with_server(() => {
    survey_t()
    file = "x,y,part\n0,4000,1\n4000,3000,1\n6000,3000,2\n10000,4000,2\n"
    expect upload("b", "2020-06-01", file).status() == 201
    expect crossings("t") == ["a 4000.00", "b 3000.00"]
    expect rates_text("t") == "2 2000-06-01 2020-06-01 -50.00 -50.00"
  })
}
