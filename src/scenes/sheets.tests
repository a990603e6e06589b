// The sheet of all crossings, a cast's sheet, and the names that they mark as text.
import csv
import tasks
import time
import server/scenarios { anonymous, wait }
import /src/main { with_server }
import ./client {
  cast_north, cast_sheet, correct, exported, put_baseline, put_cast, put_line, put_points,
  put_transect, rates_of, shore, upload,
}
import ./coasts { survey_coast }

with scenarios

test "the sheet has every transect's crossings and rates, and blanks where there's no rate" {
  with_server(() => {
    empty = anonymous().get("/rates.csv")
    expect empty.header("content-type") == "text/csv; charset=utf-8"
    expect empty.header("content-disposition").contains("rates.csv")
    expect empty.body.starts_with("\u{feff}transect,") and exported().size == 1

    survey_coast()
    _ = put_line("short", 500, 0, 500, 550)
    _ = put_line("=dry", 500, 0, 500, 50)
    _ = upload("cove", "2002-01-01", shore(900, 0, 200), 40)
    expect exported() == [
      "transect,crossing_count,earliest,latest,end_point_cm_per_year,weighted_cm_per_year,shoreline,date,uncertainty_cm,x,y,distance_cm",
      "'=dry,0,,,,,,,,,,",
      "east,2,2000-01-01,2004-01-01,25.00,25.00,old,2000-01-01,100,900.00,500.00,500.00",
      "east,2,2000-01-01,2004-01-01,25.00,25.00,new,2004-01-01,100,900.00,600.00,600.00",
      "short,1,,,,,old,2000-01-01,100,500.00,500.00,500.00",
      "west,3,2000-01-01,2004-01-01,25.00,25.09,old,2000-01-01,100,100.00,500.00,500.00",
      "west,3,2000-01-01,2004-01-01,25.00,25.09,cove,2002-01-01,40,100.00,900.00,900.00",
      "west,3,2000-01-01,2004-01-01,25.00,25.09,new,2004-01-01,100,100.00,600.00,600.00",
    ]
  })
}

test "a short sheet for all dates comes with its length" {
  with_server(() => {
    survey_coast()
    sheet = anonymous().get("/rates.csv")
    expect sheet.header("content-length") == "{sheet.body.size}"
  })
}

// Casts north between the uploads of two surveys. The second stops short of north-00003.
fn survey_north() {
  _ = put_baseline()
  _ = upload("a", "2000-06-01", shore(4000))
  _ = cast_north()
  _ = upload("b", "2020-06-01", "x,y\n0,3600\n6000,4800\n")
}

test "a cast's sheet has a row for each transect, with the rates that are kept" {
  with_server(() => {
    survey_north()
    sheet = anonymous().get("/casts/north/rates.csv")
    downloaded = Clock.now()
    expect sheet.header("content-type") == "text/csv; charset=utf-8"
    expect sheet.header("content-disposition").contains("north.csv")
    expect sheet.body.starts_with(
      "\u{feff}transect,along_cm,start_x,start_y,end_x,end_y,crossing_count,earliest,latest,end_point_cm_per_year,weighted_cm_per_year\r\n"
    )

    wait(1m)
    kept = rates_of("north-00003")
    expect time.parse(kept.text_at("computed_at")) is some(at) and at <= downloaded
    expect cast_sheet("north") == [
      "north-00001,0,0,0,0,9000,2,2000-06-01,2020-06-01,-20.00,-20.00",
      "north-00002,5000,5000,0,5000,9000,2,2000-06-01,2020-06-01,30.00,30.00",
      "north-00003,10000,10000,0,10000,9000,1,,,,",
    ]

    wait(1m)
    _ = correct("b", `{"date":"2040-06-01"}`)
    expect cast_sheet("north") == [
      "north-00001,0,0,0,0,9000,2,2000-06-01,2040-06-01,-10.00,-10.00",
      "north-00002,5000,5000,0,5000,9000,2,2000-06-01,2040-06-01,15.00,15.00",
      "north-00003,10000,10000,0,10000,9000,1,,,,",
    ]

    expect rates_of("north-00003").body == kept.body
  })
}

test "a cast's sheet that overlaps a correction and the cast's removal shows one moment" {
  with_server(() => {
    survey_north()
    before = cast_sheet("north")
    _ = correct("b", `{"date":"2040-06-01"}`)
    after = cast_sheet("north")
    _ = correct("b", `{"date":"2020-06-01"}`)

    (sheet, _) = simulate(
      only: [],
      () => tasks.all(
        () => anonymous().get("/casts/north/rates.csv"),
        () => {
          expect correct("b", `{"date":"2040-06-01"}`).status() == 200
          expect anonymous().delete("/casts/north").status() == 204
        },
      ),
    )

    if sheet.status() == 404 { return }
    rows = csv.rows(sheet.body, ',')[1..].map(row => row.join(","))
    expect rows == before or rows == after
  })
}

test "shorelines that are named for their month are marked as text in the sheet" {
  with_server(() => {
    _ = put_baseline()
    _ = put_transect("MAR12", 100)
    _ = upload("Oct2000", "2000-10-01", shore(500))
    _ = upload("Oct-04", "2004-10-01", shore(600))
    expect exported()[1..] == [
      "'MAR12,2,2000-10-01,2004-10-01,25.00,25.00,'Oct2000,2000-10-01,100,100.00,500.00,500.00",
      "'MAR12,2,2000-10-01,2004-10-01,25.00,25.00,'Oct-04,2004-10-01,100,100.00,600.00,600.00",
    ]
  })
}

// Expects a transect and a shoreline with each name to be in the sheet, with `mark` before the
// name.
fn expect_names_in_sheet(names: [Text], mark: Str) {
  _ = put_baseline()
  for i, name in names {
    expect put_transect(name.percent_encode(), 10 * i).status() == 201
    expect upload(name.percent_encode(), "2000-01-01", shore(500, 10 * i, 10 * i + 1)).status()
      == 201
  }

  rows = csv.rows(anonymous().get("/rates.csv").body, ',')
  expect rows[1..].map(row => (copy row[0], copy row[6]))
    == names.sorted().map(name => ("{mark}{name}", "{mark}{name}"))
}

test "a name that's a date, in any month and layout, is marked as text in the sheet" {
  full = each(
    "January",
    "February",
    "March",
    "April",
    "May",
    "June",
    "July",
    "August",
    "September",
    "October",
    "November",
    "December",
  )

  var names = Set<Text>()
  for month in [full, full[..3], full.first_bytes(4)] {
    for m in [copy month, month.lower_ascii(), month.upper_ascii()] {
      for gap in ["", " ", "-", "."] {
        names.extend(["{m}{gap}2012", "{m}{gap}9", "3{gap}{m}", "3{gap}{m}{gap}2020"])
      }

      names.extend(["{m} 1, 2020", "{m} 1 2020 9:30 PM", " {m} 2020 "])
    }
  }

  with_server(() => expect_names_in_sheet(names.keys(), "'"))
}

test "a name that's a time, a number or a formula is marked as text in the sheet" {
  with_server(
    () => expect_names_in_sheet(
      [
        "9 am", "9PM", "9:30 PM", "12 A", "4 p", "12:30", "2020-06-01T10:00:00", "2020-06-01",
        "1-2",
        "007", "1.10", "1E3", "50%", "(5)", "-5", "123456789012345", "TRUE", "=1+1", "@t1",
      ],
      "'",
    )
  )
}

test "any other name is in the sheet as it is" {
  with_server(
    () => expect_names_in_sheet(
      [
        "t1", "T-001", "A1", "P12", "5a", "12", "PM3", "May", "Ma1", "Marsh2", "Decoy 4",
        "Oct_2012",
        "lidar Oct2012", "May 2020 lidar", "2020 aerial", "line:4", "plage-été-3",
      ],
      "",
    )
  )
}

test "a cast's sheet marks names as the other sheet does, and no coordinate" {
  (name, mark) = each(("=sum", "'"), ("Oct", "'"), ("1E", "'"), ("bay 2", ""), ("été,\"x\"", ""))
  with_server(() => {
    put_points([(-9_999_999_990, -5), (-9_999_999_000, -5)])
    expect put_cast(name.percent_encode(), 5000, 9000, "right").status() == 201
    expect exported()[1..] == ["{mark}{name}-00001,0,,,,,,,,,,"]
    expect cast_sheet(name.percent_encode())
      == ["{mark}{name}-00001,0,-9999999990,-5,-9999999990,-9005,0,,,,"]
  })
}
