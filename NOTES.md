# Notes

## Open questions about the spec
None.

## Rules that must always hold
1. A crossing is recorded only at a point that lies exactly on both the shoreline and the transect, and no shoreline that meets a transect is missed.
2. The end-point rate uses exactly the crossings that count on the earliest and the latest dates.
3. A transect with fewer than two crossings, or whose crossings all share a date, gets no rate at all, never a rate of zero.
4. No rate depends on what the shorelines are called, on the order in which they were uploaded, or on a crossing that's farther out than another of its date.
5. The crossings and rates for a span of dates are just those that there would be if only the shorelines dated inside it had been uploaded.
6. Changing a shoreline leaves the kept rates of every transect it doesn't cross untouched.
7. Nobody is served a rate from before a change to that transect's crossings. Such rates don't pile up in memory, and never push out those that are still current.
8. The baseline doesn't move while there's a transect.
9. A shoreline is saved whole, with its file and its crossings, or not at all. A trace that's accepted has a point for every line from its first point to its last.
10. An upload that's refused, or repeated under its key, changes no shoreline, crossing or kept rate. One with `If-None-Match: *` never replaces a shoreline.
11. A cast is saved or removed whole or not at all, and leaves every transect that isn't its own as it was, kept rates included.
12. Each of a cast's transects could have been sent by hand, and has the crossings and rates that it would have then.
13. A cast is there just while it has a transect. A transect that was sent by hand is never part of one, whatever it's called.
14. No request succeeds with one of its parameters ignored, except on `/healthz`.

## Other rules

### Transects and casts
- A transect starts within 1 cm of the baseline in x and in y, since a slanting baseline passes through few whole points. It needn't be at a right angle.
- Sending the same transect or cast again changes nothing. So a removed transect doesn't come back, and a cast's transect that's sent again by hand stays in the cast. A different transect or cast under that name gets 409 `name_taken` until the first is removed.
- After that, a cast is refused for the first of these that applies: 409 `no_baseline`, 409 `too_many_transects`, 409 `name_taken` if a transect has one of its names, even with the same line, and 422 `cannot_cast` if a transect's two baseline points are under 1 cm apart or its end is out of range once it's rounded. The last two name the first such transect.
- A cast's coordinate that falls at half a centimetre is rounded up. A `smoothing_cm` of null gets 400.

### Shorelines
- All of a trace's file has to be valid CSV in UTF-8, even the columns that are ignored. It gets 400 if two columns have one name, or a row has the wrong number of cells, as a line of spaces does. Empty lines are harmless before the first point and after the last. A refusal names the first line at fault, except that a quoted cell that holds an LF or a CR, even in the header, is named ahead of any other line.
- Any valid date is accepted, even one in the future.
- Only an upload reads `If-None-Match`, and only the value `*`, on any of that header's lines. `If-Match` is ignored.
- A download of a trace that's being replaced can get 503. Try it again.

### Crossings, rates and sheets
- Touching counts as crossing. If a shoreline meets a transect several times, as around a spit, or runs along it, only the place nearest the transect's start is recorded.
- Positions, distances and rates are shown to two decimal places. Rates are worked out before that rounding.
- A correction that leaves a crossing's place, date and uncertainty as they were leaves that transect's kept rates too. After a restart, rates are worked out again, and come out the same.
- Rates for a span of dates are worked out for each request, even if the span holds every shoreline, so their `computed_at` is the time of that request. Asking for them leaves the kept rates alone.
- In both sheets, a missing rate is blank, and a transect with no crossing to show has one row. A name that a spreadsheet would run, or turn into a number, a date or a time, gets a ' before it, as in '007 and 'Oct2012. Only English month names are known.
- A sheet shows the data as it was when its download began, and a download is cut off after 20 minutes.

### Refusals and keys
- A request gets the first of these refusals that applies:
  1. 404 for a path that no route has, or 405 for a method that it doesn't have.
  2. 400 for a parameter that the route doesn't take.
  3. The refusal for a request that can't be read, such as an upload with a bad file. So a bad span gets 400 even if the transect or the cast is unknown. If both of its dates are bad, the reply names one.
  4. 409 for an idempotency key that another request has used.
  5. An upload's 412.
  6. The refusal for the quota or a full disk.
- A refused write doesn't use its key up. Keys are kept by the client's address, so a repeat from another address gets 409 and changes nothing. A request that differs from the first under its key only in `If-None-Match` is a repeat.

### Limits
- Sizes: a name has up to 100 bytes and no slash, a coordinate is within 100,000 km of 0, a transect's ends differ by up to 100 km in x and in y, and an uncertainty is from 1 cm to 100 km. A cast's name has up to 94 bytes, and its three numbers are from 10 cm to 100 km. Putting a cast with a longer name gets 400, and asking for one 404. The baseline has up to 10,000 points, and a trace up to 100,000 points and 100 columns in 8 MiB.
- Quotas: 10,000 transects, 1,000 shorelines and 1 GiB of trace files. An upload that would pass the last gets 403, even if it's a correction.
- Time: a change to a shoreline or to one transect gets 422 and saves nothing if it needs over 5 s of CPU time, and so does a cast or its removal after 20 s. One of those two that has kept another write waiting for 10 s gets 503 and saves nothing, so try it again.
- The file of an upload that ran out of time stays in the data folder, unused, until the next start.
- A cast of 10,000 transects across 50 shorelines of 100,000 points succeeds, even if each winds back and forth 80 times, and so does its removal. A much larger one may run out of time, or get 503 or 507 if memory runs short.
