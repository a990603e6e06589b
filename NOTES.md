# Notes

## Open questions about the spec
None.

## Rules that must always hold
1. A crossing is recorded only at a point that lies exactly on both the shoreline and the transect, and no shoreline that meets a transect is missed.
2. The end-point rate uses exactly the crossings that count on the earliest and the latest dates.
3. A transect with fewer than two crossings gets no rate at all, never a rate of zero.
4. Changing a shoreline leaves the kept rates of every transect it doesn't cross untouched.
5. Nobody is served a rate from before a change to that transect's crossings.
6. The baseline doesn't move while a transect is cast from it.
7. A shoreline is saved whole, with its file and its crossings, or not at all.
8. Superseded rates don't pile up in memory, and never push out rates that are still current.
9. No rate depends on what the shorelines are called, or on the order in which they were uploaded.
10. A crossing that's farther out than another of the same date has no effect on either rate.
11. An upload that's refused, or repeated under its key, changes no shoreline, crossing or kept rate.
12. A cast is saved or removed whole or not at all, and leaves every transect that isn't its own as it was, kept rates included.
13. Every cast transect could have been sent by hand, and has the crossings and rates that it would have then.
14. A cast is there just while it has a transect. A transect that was sent by hand is never part of one, whatever it's called.
15. The crossings and rates for a span of dates are just those that there would be if only the shorelines dated inside it had been uploaded.
16. No request succeeds with one of its parameters ignored, except on `/healthz`.
17. A trace that's accepted has a point for every line from its first point to its last.
18. An upload with `If-None-Match: *` never replaces a shoreline.

## Other rules
- If one shoreline meets a transect several times, as around a spit, only the crossing nearest the transect's start is recorded.
- If all of a transect's crossings share a date, no time has passed, so it has no rate.
- Rates are kept in memory, so after a restart they're worked out again, and come out the same.
- Rates for a span of dates are worked out for each request, even if the span holds every shoreline, so their `computed_at` is the time of that request. Asking for them leaves the kept rates alone.
- A bad span gets 400 even if the transect or the cast is unknown. If both dates are bad, the reply names one of them.
- A path that no route has gets 404, and a method that it doesn't have 405, whatever the parameters.
- There's one baseline for the whole service, and it's on land, so a positive rate is an advance.
- There are no accounts, so anyone who can reach the service may change its data.
- Touching counts as crossing. Where a shoreline runs along a transect, the crossing is where the overlap begins.
- A trace is one unbroken line, so upload separate stretches as separate shorelines, which may share a date. A file with an empty line between its first point and its last gets 400, which names the first such line. Empty lines before or after those are harmless. A shoreline that's already saved with such a line stays joined across it until it's replaced.
- Other columns in a trace's file are ignored, but all of it has to be valid CSV in UTF-8. It's refused if two columns have one name, or a row has the wrong number of cells, as a line of spaces does. A cell that runs past its line is named ahead of those faults and of an empty line. A shoreline that's already saved with such a cell stays as it was read until it's replaced.
- A request that can't be read, such as an upload with a bad file, is refused for that before its idempotency key is looked at. A refused write doesn't use its key up.
- Keys are kept by the client's address, so a repeat from another address gets 409 and changes nothing.
- Without a key or `If-None-Match: *`, the last write wins. `If-Match` is ignored, and so is `If-None-Match` on any write but an upload. If it's sent on several lines, one `*` is enough.
- An upload's 412 comes after its key is looked at, and before the quota or a full disk. A request that differs from the first under its key only in that header is a repeat.
- A download of a trace that's being replaced can get 503. Try it again.
- A transect starts within 1 cm of the baseline in x and in y, since a slanting baseline passes through few whole points. It needn't be at a right angle.
- A transect can't be moved. Sending the same one again changes nothing, and a different one under its name gets 409 until the first is removed.
- A cast is refused for the first of these that applies: 409 `name_taken` if its name has other settings, 409 `no_baseline`, 409 `too_many_transects`, 409 `name_taken` if a transect has one of its names, even with the same line, and 422 `cannot_cast` if a transect's two baseline points are under 1 cm apart or its end is out of range once it's rounded. The last two name the first such transect.
- Sending a cast's settings again changes nothing, and doesn't bring back a transect that was removed. Sending one of its transects again by hand leaves that in the cast.
- A cast's coordinate that falls at half a centimetre is rounded up. A `smoothing_cm` of null gets 400.
- A correction that leaves a crossing's place, date and uncertainty as they were leaves that transect's kept rates too.
- Any valid date is accepted, even one in the future.
- Positions, distances and rates are shown to two decimal places. Rates are worked out before that rounding.
- In the sheet, a missing rate is blank, and a transect that nothing crosses, or nothing in the span that was asked for, has one row. A name that a spreadsheet would run, or turn into a number, a date or a time, gets a ' before it, as in '007 and 'Oct2012. Only English month names are known.
- A cast's sheet treats names and missing rates in the same way. Each sheet shows the data as it was when the download began, and a download is cut off after 20 minutes.
- Sizes: a name has up to 100 bytes and no slash, a coordinate is within 100,000 km of 0, a transect spans up to 100 km in x and in y, and an uncertainty is from 1 cm to 100 km. A cast's name has up to 94 bytes, and its three numbers are from 10 cm to 100 km. Putting a cast with a longer name gets 400, and asking for one 404. The baseline has up to 10,000 points, and a trace up to 100,000 points and 100 columns in 8 MiB.
- Quotas: 10,000 transects, 1,000 shorelines and 1 GiB of trace files. An upload that would pass that gets 403, even if it's a correction. The quotas allow more than a small machine's memory holds, and README.md says what to do when it's full.
- A change to a shoreline or to one transect that needs over 5 s of CPU time gets 422 and saves nothing. It takes a long trace that sweeps back and forth past thousands of transects, as one does if its points are out of order.
- A cast of 10,000 transects across 50 shorelines of 100,000 points succeeds, even if each winds back and forth 80 times, and so does its removal. Casting and removing a cast each get 20 s of CPU time. A much larger one, or one across still worse shapes, may get that 422, or 507 if memory runs short. One that has kept another write waiting for 10 s gets 503 and saves nothing, so try it again. If a cast has grown too large to remove at once, remove some of its transects first.
