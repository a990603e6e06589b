// The spans of dates that crossings and rates can be asked for.
import error
import time { Date }
import server/http

// Both days are inside the span. An end that's none is open.
pub data DateSpan { since: Date?, until: Date? }

pub const all_dates = DateSpan { since: none, until: none }

pub fn DateSpan.has(self, date: Date) -> Bool {
  claim result
    == not ((@since is some(since) and date < since) or (@until is some(until) and until < date))

  (@since else date) <= date <= (@until else date)
}

// An empty date is refused, since taking it for an open end would give another span's rates.
pub data SpanQuery { since: Date?, until: Date? }
pub SpanQuery is http.Query { null_is_none = false }

pub fn SpanQuery.span(self) -> DateSpan {
  claim fails == (@since is some(since) and @until is some(until) and since > until)
  claim if succeeds { result.since == @since and result.until == @until }

  if @since is some(since) and @until is some(until) and since > until {
    fail error.with_field(error.bad_request("it can't be after until"), "since")
  }

  DateSpan { since: @since, until: @until }
}
