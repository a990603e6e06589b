import ./geometry { Coordinate }

fn point(x: Coordinate, y: Coordinate) -> Point { Point { x, y } }

fn northward(x: Coordinate) -> Line { Line { start: point(x, 0), end: point(x, 1000) } }

fn is_at(found: Fraction?, distance: Int) -> Bool {
  found is some(at) and at.part * 1000 == distance * at.whole
}

test "around a spit, the crossing nearest the baseline counts" {
  spit = [
    point(-9, 700),
    point(9, 700),
    point(9, 200),
    point(-9, 200),
    point(-9, 500),
    point(9, 500),
  ]
  expect is_at(Trace.new(copy spit[..]).first_crossing(northward(0)), 200)
  expect is_at(Trace.new(spit.reversed()).first_crossing(northward(0)), 200)
}

test "every segment of a long trace can be found, including those where two runs join" {
  points = each(run_size, run_size + 1, run_size + 2, 3 * run_size)
  trace = Trace.new(List.filled_by(points, i => point(2 * i, 2 * i % 900)))
  for x in 0..min(2 * points - 1, 899) { expect is_at(trace.first_crossing(northward(x)), x) }
  expect trace.first_crossing(northward(2 * points - 2)) is not none
  expect trace.first_crossing(northward(2 * points - 1)) is none
}

test "a file's columns are found by name" {
  file = "\u{feff}id,y,x\r\n1,20,-10\r\n2,40,30\r\n"
  expect parse(file).points == [point(-10, 20), point(30, 40)]
}

test "a file that isn't a trace is refused" {
  file = each(
    "",
    "x,y\n1,2\n",
    "1,2\n3,4\n5,6\n",
    "x,y\n1,2\n3\n",
    "x,y\n1,2\n3,\n",
    "x,y\n1,2\n3,4.5\n",
    "x,y\n1,2\n3,10000000001\n",
    "x,y\n1,2\n,\n3,4\n",
  )

  expect parse(file) fails error.Error { status: 400, .. }
}

type Few = Int where 0 <= it <= 2

table Note   | cell: Str {
  plain      | "dune"
  empty      | `""`
  ditto      | `""""`
  with_comma | `"a,"`
  with_both  | `""",""a"`
}

// A row of a file, and the empty lines after it.
data Row { note: Note, empty_lines: Few, is_crlf: Bool }
type Rows = List<Row> where 3 <= it.size <= 6

fn Row.line_end(self) -> Str {
  if @is_crlf { "\r\n" } else { "\n" }
}

// The first row is the header.
test "a file is read whole unless an empty line parts two points" (rows: Rows, leading: Few) {
  var file = each("", "\u{feff}") + "\n".repeat(leading)
  var points = List<Point>(), gaps = List<Int>()
  for i, row in rows {
    line_end = row.line_end()
    if i > 0 { points.push(point(i, -i)) }
    file.add(if i == 0 { "x,y" } else { "{i},{-i}" })
    file.add(",{row.note.cell}{line_end}")
    if row.empty_lines > 0 and 0 < i < rows.size - 1 { gaps.push(file.count("\n") + 1) }
    file.add(line_end.repeat(row.empty_lines))
  }

  read = parse(file) catch refusal {
    expect refusal.status == 400
    expect gaps.first() is some(gap) and refusal.public_message().starts_with("line {gap} is empty")
    return
  }

  expect gaps.is_empty() and read.points == points
}

test "the first cell that runs past its line is named, wherever it is" (
  rows: Rows,
  leading: Few,
  first: Few,
) {
  overrun = each(`"`, `"""`, `"a,`, "\"\n\"", "\"a\rb\"", "\"\"\"\r\n\r\n\"")
  is_first_column = each(true, false)
  var file = each("", "\u{feff}") + "\n".repeat(leading)
  var lines = List<Int>()
  for i, row in rows {
    overruns = i == first or i == 4
    if overruns { lines.push(file.count("\n") + 1) }
    note = if overruns { overrun } else { row.note.cell }
    place = if i == 0 { "x,y" } else { "{i},{-i}" }
    file.add(if is_first_column { "{note},{place}" } else { "{place},{note}" })
    file.add(row.line_end().repeat(1 + row.empty_lines))
  }

  said = {
    _ = parse(file)
    "accepted"
  } catch refusal {
    "{refusal.status} {refusal.public_message()}"
  }

  expect said.starts_with("400 line {lines[0]} ") and said.ends_with("past the end of its line")
}

test "whatever its notes are, a file that's accepted has a point for every line" {
  marks = ["", `"`, ",", "a", "\r"]
  notes = Set.of(marks.flat_map(a => marks.map(b => a + b))).keys()
  points = List.filled_by(5, i => point(i, 7))
  var accepted = 0
  for a in notes {
    for b in notes {
      for c in notes {
        for file in [
          "x,y,note\n0,7,\n1,7,\n2,7,{a}\n3,7,{b}\n4,7,{c}",
          "note,x,y\n{a},0,7\n{b},1,7\n,2,7\n{c},3,7\n,4,7\n",
          "x,y,{a}\n0,7,{b}\n1,7,{c}\n2,7,\n3,7,\n4,7,\n",
        ] {
          read = parse(file) catch _ { continue }
          expect read.points == points
          accepted += 1
        }
      }
    }
  }

  expect accepted > 0
}
