// Paging through the lists of transects, casts and shorelines.
import server/scenarios { anonymous, kill, start }
import /src/main { with_server }
import ./client {
  expect_bad_parameter, page_of, put_baseline, put_cast, put_line, put_transect, shore, upload,
}
import ./coasts { survey, survey_t }
import ./model { Slot }

with scenarios

test "transects are listed by name, a page at a time" {
  with_server(() => {
    _ = put_baseline()
    for name in ["c", "a", "b"] { _ = put_transect(name, 100) }
    first = anonymous().get("/transects?limit=2")
    expect first.text_at("transects.0.name") == "a" and first.int_at("transects.size") == 2
    second = anonymous().get("/transects?limit=2&from={first.text_at("next")}")
    expect second.text_at("transects.0.name") == "c" and second.json_at("next") == "null"
  })
}

test "a page has 100 items unless its limit says otherwise, and that's from 1 to 1,000" {
  with_server(() => {
    survey_t()
    _ = put_cast("n", 100)
    (names, next) = page_of("transects", "")
    expect names == List.filled_by(100, i => "n-{(i + 1).zero_pad(5)}")
    expect next is some(from) and page_of("transects", "from={from}") == (["n-00101", "t"], none)
    for kind in ["casts", "shorelines", "transects"] {
      for limit in ["0", "1001", "abc"] {
        expect_bad_parameter(anonymous().get("/{kind}?limit={limit}"), "limit")
      }
    }
  })
}

fn next_of(kind: Str, query: Str) -> Text {
  page_of(kind, query).1 else panic("it's the last page")
}

test "a list goes on from its own next, even after removals and a restart, and from nothing else" {
  with_server(() => {
    survey_t()
    for name in ["u", "v", "w"] { _ = put_line(name, 5000, 0, 5000, 9000) }
    survey("b", 2010, 4200)
    expect page_of("transects", "limit=2").0 == ["t", "u"]
    expect page_of("transects", "limit=2&from=") == page_of("transects", "limit=2")
    second = "limit=2&from={next_of("transects", "limit=2")}"
    expect page_of("transects", second) == (["v", "w"], none)

    for name in ["t", "u"] { _ = anonymous().delete("/transects/{name}") }
    kill()
    start([])
    expect page_of("transects", second) == (["v", "w"], none)
    for target in [
      "/transects?from=null",
      "/transects?from=u",
      "/transects?from={next_of("shorelines", "limit=1")}",
      "/shorelines?from=null",
      "/casts?from=null",
    ] {
      expect_bad_parameter(anonymous().get(target), "from")
    }
  })
}

table Syllable | letters: Str {
  letter       | "a"
  accent       | "é"
  signs        | "+ &%="
  null         | "null"
  list         | "casts."
}

// There are few of these, so one name often begins with another.
type OddName = List<Syllable> where 1 <= it.size <= 2

test "following next gives each name once, and any other from is refused" (
  drawn: [OddName; 4],
  limit: Slot,
) {
  set_time_limit(120s)
  spelt = drawn.map(name => name.map(syllable => syllable.letters).join(""))
  names = Set.of(spelt + ["n".repeat(94), "z"]).keys()
  kinds = ["casts", "shorelines", "transects"]
  with_server(() => {
    _ = put_baseline()
    for name in names {
      expect put_cast(name.percent_encode(), 20_000).status() == 201
      expect upload(name.percent_encode(), "2000-01-01", shore(500)).status() == 201
    }

    for kind in kinds {
      var listed = List<Text>(), from: Text? = ""
      while from is some(cursor) {
        (page, next) = page_of(kind, "limit={limit + 1}&from={cursor}")
        listed += page
        expect listed.size <= names.size and not page.is_empty()
        if next is some(real) {
          expect page.size == limit + 1
          for other in kinds {
            sent = if other == kind { "{real}%22" } else { real }
            expect_bad_parameter(anonymous().get("/{other}?from={sent}"), "from")
          }
        }

        from = next
      }

      suffix = if kind == "transects" { "-00001" } else { "" }
      expect listed == names.map(name => name + suffix).sorted()
      for name in listed {
        expect_bad_parameter(anonymous().get("/{kind}?from={name.percent_encode()}"), "from")
      }
    }
  })
}
