# Reviews

## 2027-01-07, at 8152d4e
**No bug found.** All of this was tried on the built server:
- 250 drawn coasts, with bent and closed baselines, ties, overlaps, the years 1 and 9999, corrections and spans, against a separate model in exact fractions. Every cast transect and crossing agreed, and 11,000 rates were right to the last place.
- 40 ways to write a span, on all four routes, and about as many odd trace files and odd names.
- Uploads that were cut short, chunked or sent twice, 64 at once, 32 under one key, and enough to fill the 1 GiB quota. A trace replaced during its download, and corrections during a sheet's.
- Twelve kills among uploads and casts, a stop during a download, and data saved before there were casts.
- 10,000 transects cast across 50 long traces of four shapes (6 s at most), and a dozen sheets for a span at once at ten million crossings (10 s at most).

### For the owner to decide
The numbers in 1, 2 and 4 use a transect from (5000,0) to (5000,9000), a shoreline of 2000-06-01 at y = 4000, and uncertainties of 100.

1. **A misspelt parameter is ignored.** With shorelines of 2020-06-01 and 2202-06-01 at y = 3600, `?untill=2021-01-01` gets 200 and the end-point rate for all dates, -1.98, where the span's is -20.00. So does `?Since=`. A sheet doesn't say which span was asked for. A misspelt field in a JSON body gets 400.
2. **A date in the future is accepted,** as NOTES.md says. Above, 2202 typed for 2022 turns -20.00 into -1.98, and only `latest` shows it.
3. **When memory is full, the reply is usually 503 with `Retry-After: 1`, and not the 507 that README.md and NOTES.md give.** With `STET_MEMORY=512M`, cast 10,000 transects and upload traces of 100,000 points that cross them all. The 166th gets 503, "the service is low on memory right now", as do most after it, and `DELETE /casts/:name` gets it each time. At 256M and 1G it's much the same: of 16 refused uploads in all, one got 507. NOTES.md's advice for a 503 is to try again, so a script could do that forever. Nothing was lost, and shorelines could still be removed. It isn't counted as a bug, since it's how the server library holds off callers.
4. **Stretches that are told apart by a column are joined,** since other columns are ignored. A file of 2020-06-01 with `x,y,part` and the rows `0,4000,1`, `4000,3000,1`, `6000,3000,2` and `10000,4000,2` is accepted. The transect runs through the gap, and gets a crossing that nobody traced and a rate of -50.00. With an empty line between the stretches, the file would be refused.
5. **A cast can grow too large to remove, within the quotas,** as NOTES.md says. Removing 10,000 transects took 6 s with 200 shorelines and 13 s with 400. With 1,000 it ran for 20 s and got 422. The baseline can't change until the transects are gone.
6. **An upload under a name that's in use replaces that survey for good,** even with `If-None-Match: *`. NOTES.md says that the last write wins, so two researchers who both pick `lidar` lose one survey, and the only sign is 200 in place of 201.

## 2027-01-07, at 0124efe
**One bug, which gives no wrong number and loses no data.** This looked where the review above didn't, all on the built server:
- Trace files and the journal cut short, altered or missing, after a stop and after a kill. The data folder linked, removed or swapped while in use, a second server on it or on the port, and writes that fail and then work again.
- Ten million slanting crossings with long names and dates in no order: a restart (45 s), the whole sheet (24 s), and 30 sheets at once beside 16 readers. 1,000 traces of 100,000 points, 9,999 casts, and 70,000 transect names through the kept rates.
- Paging through odd names, and a cursor across a restart. Odd corrections and upload headers, a 75 s upload, 100 stalled ones, one file under two names, and calls as from another site's page.
- Casts across fractal, winding and out-of-order traces.

### Bug
**A cast of 10,000 transects across 50 shorelines of 100,000 points is refused if the shore winds a lot.**
- Input: the baseline (0,0) to (999900,0), and 50 shorelines, dated 1 January of 1970 to 2019, with this file. It's one line that runs back and forth 40 times, in order and without touching itself, so it's a far more winding shore than most.

      print("x,y")
      for row in range(40):
          xs = [i * 1_000_000 // 2499 for i in range(2500)]
          for x in xs[::-1] if row % 2 else xs: print(f"{x},{20_000 + row * 10_000}")

  Then `PUT /casts/n` with `{"spacing_cm":100,"length_cm":1000000,"side":"left"}`.
- Right answer: 201, with 10,000 transects. NOTES.md says that a cast of this size succeeds, whatever the shape, and keeps the 422 for "a much larger one". The ticket for casts said that it must succeed. If the cast is made first, the same 50 uploads all get 201.
- What it did: 422 `over_cpu` after 21 s, with nothing saved. With 10 runs back and forth the cast takes 9 s, and with 20 it takes 16 s, where README.md says about 4 s.
- A likelier way to meet it: 47 straight traces, and three of a shore that wanders by 50 m whose rows were sorted by `y`, as in a spreadsheet. With no transects yet, all are accepted. The cast then gets the same 422, which says to "ask for less at once", and not which shorelines are at fault.

### For the owner to decide
These use the same transect and uncertainties as the list above.

1. **An island that's dated a day after its mainland makes a still shore move.** With the mainland at y = 4000 and an island at y = 8000 on both 2000-06-01 and 2020-06-01, both rates are 0.00. Date the later island 2020-06-02, as when a survey takes two days, and they're 199.97 and 100.01. That follows the rule of one crossing for each date.
2. **Ditto marks in an ignored column can drop points.** A file with `x,y,note` and the rows `0,4000,dune`, `2000,4000,"`, `5000,2000,"` and `10000,4000,dune` is accepted, and crosses at 4000.00 and not 2000.00. It's valid CSV, in which the third row is inside a quoted cell. No reply says how many points were read.
3. **With two crossings, the two rates can differ by 0.01.** With y = 4000 on 1980-06-01, and y = 3019 with an uncertainty of 50 on 2020-06-01, both are exactly -24.525. They're shown as -24.52 and -24.53. That happened for 29 of 400 places, and each was such a tie.
4. **A copy of the data that's cut short can open with surveys missing.** After a clean stop, the server refuses a journal that's cut in half. After a kill it starts, with 7 of 20 shorelines, and only logs that it removed 119 bytes. That's the store's way of starting. README.md says nothing on how to back the data up.
5. **A `?from=` that isn't that list's `next` gives the first page,** with 200. So a script that sends `from=null` after the last page goes round forever.
