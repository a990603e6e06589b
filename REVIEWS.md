# Reviews

## 2027-01-07, at 8152d4e
**No bug found.** All of this was tried on the built server:
- 250 drawn coasts, with bent and closed baselines, ties, overlaps, the years 1 and 9999, corrections and spans, against a separate model in exact fractions. Every cast transect and crossing agreed, and 11,000 rates were right to the last place.
- 40 ways to write a span, on all four routes, and about as many odd trace files and odd names.
- Uploads that were cut short, chunked or sent twice, 64 at once, 32 under one key, and enough to fill the 1 GiB quota. A trace replaced during its download, and corrections during a sheet's.
- Twelve kills among uploads and casts, a stop during a download, and data saved before there were casts.
- 10,000 transects cast across 50 long traces of four shapes (6 s at most), and a dozen sheets for a span at once at ten million crossings (10 s at most).

### For the owner to decide
The numbers in 1, 2 and 4 use a transect from (5000,0) to (5000,9000), a shoreline of 2000-06-01 at y = 4000, and uncertainties of 100.

1. **A misspelt parameter is ignored.** With shorelines of 2020-06-01 and 2202-06-01 at y = 3600, `?untill=2021-01-01` gets 200 and the end-point rate for all dates, -1.98, where the span's is -20.00. So does `?Since=`. A sheet doesn't say which span was asked for. A misspelt field in a JSON body gets 400.
2. **A date in the future is accepted,** as NOTES.md says. Above, 2202 typed for 2022 turns -20.00 into -1.98, and only `latest` shows it.
3. **When memory is full, the reply is usually 503 with `Retry-After: 1`, and not the 507 that README.md and NOTES.md give.** With `STET_MEMORY=512M`, cast 10,000 transects and upload traces of 100,000 points that cross them all. The 166th gets 503, "the service is low on memory right now", as do most after it, and `DELETE /casts/:name` gets it each time. At 256M and 1G it's much the same: of 16 refused uploads in all, one got 507. NOTES.md's advice for a 503 is to try again, so a script could do that forever. Nothing was lost, and shorelines could still be removed. It isn't counted as a bug, since it's how the server library holds off callers.
4. **Stretches that are told apart by a column are joined,** since other columns are ignored. A file of 2020-06-01 with `x,y,part` and the rows `0,4000,1`, `4000,3000,1`, `6000,3000,2` and `10000,4000,2` is accepted. The transect runs through the gap, and gets a crossing that nobody traced and a rate of -50.00. With an empty line between the stretches, the file would be refused.
5. **A cast can grow too large to remove, within the quotas,** as NOTES.md says. Removing 10,000 transects took 6 s with 200 shorelines and 13 s with 400. With 1,000 it ran for 20 s and got 422. The baseline can't change until the transects are gone.
6. **An upload under a name that's in use replaces that survey for good,** even with `If-None-Match: *`. NOTES.md says that the last write wins, so two researchers who both pick `lidar` lose one survey, and the only sign is 200 in place of 201.
