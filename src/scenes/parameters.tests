// Which query parameters each route takes.
import server/scenarios { Reply, anonymous }
import /src/main { with_server }
import ./client {
  cast_north, everything, expect_bad_parameter, expect_refusal, north_settings, rates_of,
  rates_text, shore, straight_baseline, with_key,
}
import ./coasts { survey, survey_t }

with scenarios

test "a misspelt parameter is refused, and not taken for an open span" {
  with_server(() => {
    survey_t()
    survey("b", 2010, 4200)
    survey("c", 2020, 3600)
    for query in ["?until=2010-06-01", "?until=2010-06-01&"] {
      expect rates_text("t", query) == "2 2000-06-01 2010-06-01 20.00 20.00"
    }

    expect rates_text("t", "?") == "3 2000-06-01 2020-06-01 -20.00 -20.00"
    expect_bad_parameter(rates_of("t", "?until=2010-06-01&Since=2000-01-01"), "Since")
    for path in [
      "/transects/t/rates",
      "/transects/t/crossings",
      "/rates.csv",
      "/transects/nowhere/rates",
      "/casts/nowhere/rates.csv",
    ] {
      expect_bad_parameter(anonymous().get("{path}?untill=2010-06-01"), "untill")
    }
  })
}

test "a write with a parameter that it doesn't take changes nothing, and leaves its key free" {
  with_server(() => {
    survey_t()
    before = everything()
    client = with_key("k")
    upload_b = "/shorelines/b?date=2010-06-01&uncertainty_cm=100"
    expect_bad_parameter(client.patch("/shorelines/a?date=2002-06-01", `{}`), "date")
    expect_bad_parameter(client.delete("/shorelines/a?dry_run"), "dry_run")
    expect_bad_parameter(client.put("/casts/n?smoothing_cm=9000", north_settings), "smoothing_cm")
    expect_bad_parameter(client.get("/transects?since=2000-01-01"), "since")
    expect_bad_parameter(client.put("{upload_b}&units=m", shore(4200), :text), "units")
    expect everything() == before
    expect client.put(upload_b, shore(4200), :text).status() == 201
    expect anonymous().get("/healthz?probe=1").status() == 200
  })
}

// A request that succeeds after `survey_t` and `cast_north`, and the parameters that it could add.
data Sample { method: Text, target: Text, body: Text = "", optional: List<Text> = [] }

// One for each route but /healthz.
const samples: List<Sample> = [
  Sample { method: "GET", target: "/baseline" },
  Sample { method: "PUT", target: "/baseline", body: straight_baseline },
  Sample { method: "GET", target: "/transects", optional: ["from", "limit"] },
  Sample { method: "GET", target: "/transects/t" },
  Sample {
    method: "PUT",
    target: "/transects/u",
    body: `{"start":{"x":5,"y":0},"end":{"x":5,"y":9}}`,
  },
  Sample { method: "DELETE", target: "/transects/t" },
  Sample { method: "GET", target: "/transects/t/crossings", optional: ["since", "until"] },
  Sample { method: "GET", target: "/transects/t/rates", optional: ["since", "until"] },
  Sample { method: "GET", target: "/casts", optional: ["from", "limit"] },
  Sample { method: "GET", target: "/casts/north" },
  Sample { method: "PUT", target: "/casts/south", body: north_settings },
  Sample { method: "DELETE", target: "/casts/north" },
  Sample { method: "GET", target: "/casts/north/rates.csv", optional: ["since", "until"] },
  Sample { method: "GET", target: "/shorelines", optional: ["from", "limit"] },
  Sample { method: "GET", target: "/shorelines/a" },
  Sample { method: "GET", target: "/shorelines/a/trace" },
  Sample {
    method: "PUT",
    target: "/shorelines/a?date=2001-01-01&uncertainty_cm=9",
    body: shore(9),
  },
  Sample { method: "PATCH", target: "/shorelines/a", body: `{"uncertainty_cm":9}` },
  Sample { method: "DELETE", target: "/shorelines/a" },
  Sample { method: "GET", target: "/rates.csv", optional: ["since", "until"] },
]

fn Sample.send_with(self, parameter: Str) -> Reply {
  separator = if @target.has('?') { "&" } else { "?" }
  with_key("k").call(@method, "{@target}{separator}{parameter}", @body)
}

// Every parameter that some route takes, with a value that's valid there.
const known_parameters: List<(Text, Text)> = [
  ("from", ""),
  ("limit", "1"),
  ("since", "2000-01-01"),
  ("until", "2000-01-01"),
  ("date", "2001-01-01"),
  ("uncertainty_cm", "9"),
]

test "every route takes its own parameters, and refuses any other before it does anything" {
  sample = samples[each(0..samples.size)]
  with_server(() => {
    survey_t()
    _ = cast_north()
    before = everything()
    for (name, value) in known_parameters {
      reply = sample.send_with("{name}={value}")
      if sample.optional.has(name) {
        expect reply.status() == 200
        expect Sample { ..sample, method: "HEAD" }.send_with("{name}={value}").status() == 200
      } else {
        expect_bad_parameter(reply, name)
      }

      // A route that let it in and never read it wouldn't notice that it came twice.
      expect_bad_parameter(sample.send_with("{name}={value}&{name}={value}"), name)
      for near in [name.upper_ascii(), "{name} ", "{name}[]", "?{name}", "{name}={value}"] {
        expect_bad_parameter(sample.send_with("{near.percent_encode()}={value}"), near)
      }
    }

    expect_refusal(sample.send_with("=1"), 400, "bad_request", "no such parameter")
    expect everything() == before
    expect sample.send_with("&&").status() is 200 | 201 | 204
  })
}

type Stray = Text where 1 <= it.size <= 40

test "a parameter of any other name is refused, with or without a value" (
  name: Stray,
  value: Stray?,
) {
  parameter = name.percent_encode() + (value.map(it => "={it.percent_encode()}") else "")
  with_server(() => {
    for sample in samples {
      if not sample.optional.has(name) { expect_bad_parameter(sample.send_with(parameter), name) }
    }

    // A name that's too long gets its 404 before any handler runs.
    expect_bad_parameter(anonymous().get("/transects/{"n".repeat(101)}?{parameter}"), name)
  })
}

test "an unknown path or method is refused for that, whatever its parameters" {
  with_server(() => {
    expect_refusal(anonymous().get("/nowhere?x=1"), 404, "no_route")
    expect_refusal(anonymous().delete("/baseline?x=1"), 405, "bad_method")
  })
}
