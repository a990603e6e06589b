# Transect Rate Service

An HTTP service that stores dated shorelines, finds where each crosses the transects cast from a baseline, and reports every transect's end-point rate and weighted regression rate. There are no accounts, so anyone who can reach it can read and change its data.

## Running it
    stet build
    tmp/main

It listens on `HOST` (127.0.0.1) and `PORT` (8080), and saves its data in the folder `DATA` (data). Coordinates are whole centimetres in one projected system. Draw the baseline on land, so that a positive rate is an advance and a negative one a retreat.

    url=127.0.0.1:8080
    curl -X PUT $url/baseline --json '{"points":[{"x":0,"y":0},{"x":10000,"y":0}]}'
    curl -X PUT $url/transects/t1 --json '{"start":{"x":500,"y":0},"end":{"x":500,"y":9000}}'
    printf 'x,y\n0,4000\n1000,4200\n' > 2000.csv
    printf 'x,y\n0,3500\n1000,3900\n' > 2020.csv
    curl -T 2000.csv "$url/shorelines/aerial?date=2000-06-01&uncertainty_cm=300"
    curl -T 2020.csv "$url/shorelines/lidar?date=2020-06-01&uncertainty_cm=50"
    curl $url/transects/t1/rates
    curl $url/rates.csv

Both of t1's rates are -20.00 cm a year. To cast transects all along the baseline, and get a sheet to plot:

    curl -X PUT $url/casts/north --json '{"spacing_cm":500,"length_cm":9000,"side":"left"}'
    curl $url/casts/north/rates.csv

To use only the shorelines from a span of dates, such as before and after a seawall was built:

    printf 'x,y\n0,4200\n1000,4400\n' > 2010.csv
    curl -T 2010.csv "$url/shorelines/seawall?date=2010-06-01&uncertainty_cm=100"
    curl "$url/transects/t1/rates?until=2010-06-01"
    curl "$url/transects/t1/rates?since=2010-06-01"
    curl "$url/casts/north/rates.csv?since=2010-06-01&until=2020-12-31"

t1 grew by 20.00 cm a year until 2010, and has lost 59.99 a year since.

| Route | What it does |
|-|-|
| `PUT`, `GET /baseline` | The baseline's `points`. It can't change while there's a transect. |
| `PUT`, `GET`, `DELETE /transects/:name` | A transect's `start`, on the baseline, and its `end`. |
| `PUT /casts/:name` | Casts transects along the baseline, from `spacing_cm`, `length_cm`, `side` and an optional `smoothing_cm`. |
| `GET`, `DELETE /casts/:name` | Shows its settings and `transect_count`, or removes it with the transects that it still has. |
| `GET /casts/:name/rates.csv` | A sheet with a row for each of those, in order along the baseline: where it lies, and its rates. |
| `PUT /shorelines/:name?date=&uncertainty_cm=` | Adds a shoreline, or corrects it by replacing it. The body is CSV with columns `x` and `y`, and no empty line between two points. |
| `PATCH /shorelines/:name` | Corrects its `date`, its `uncertainty_cm` or both. |
| `GET`, `DELETE /shorelines/:name` | Shows or removes it. |
| `GET /shorelines/:name/trace` | Its file, as it was uploaded. |
| `GET /transects`, `GET /casts`, `GET /shorelines` | Lists by name, `?limit=` 100 at a time (up to 1,000). Pass a page's `next` as `?from=`, until it's null. |
| `GET /transects/:name/crossings` | Where each shoreline crosses, and how far from the transect's start, by date. |
| `GET /transects/:name/rates` | Its `rates`, or null if it has none, and when they were worked out. |
| `GET /rates.csv` | A sheet with a row for each crossing, beside its transect's rates. |
| `GET /healthz` | Says that the service is up. |

On every route but `/healthz`, a parameter that the route doesn't take gets 400, which names it, even if what you asked for isn't there. Capitals matter.

A `from` that isn't in the form of that list's `next` gets 400, and an empty one gives the first page. A `next` stays good across a restart, whatever has been removed.

A transect's crossings and rates, and both sheets, take `?since=` and `?until=`. Both days are inside the span, and either may be left out. `earliest` and `latest` are still the dates of crossings, and a sheet still has every transect. A date that's empty, invalid or given twice gets 400, and so does a `since` that's after `until`.

A cast starts a transect at every multiple of its spacing along the baseline, up to and including the end. Each runs to the `left` or `right`, as you walk from the baseline's first point with x east and y north. It's at a right angle to the line between the baseline's points half the smoothing before and after its start, and the smoothing defaults to the spacing. Its ends are then rounded to the nearest centimetre. The cast north names them north-00001, north-00002 and so on. They're ordinary transects, so you can remove one at a harbour, and the cast goes when its last one does.

A cast of 10,000 transects across 50 surveys of 100,000 points takes a few seconds, even if the shore winds back and forth 80 times. Still worse shapes, such as points that are out of order, may get 422 `over_cpu` after 20 s, and nothing is saved. If so, check that each file's rows follow the shore, and upload any that were sorted or shuffled again in order. Or remove the shorelines, cast, and then upload them. Each upload has its own time limit, so one that then gets the 422 is at fault.

In a trace's file, each row is one line. A quoted cell that holds an LF or a CR, in any column or in the header, gets 400 with the line where it opens, and nothing is saved. A lone `"` opens such a cell, so write a ditto mark as `""""`.

An upload under a name that's in use replaces that shoreline. To rule that out, send `If-None-Match: *`:

    curl -T 2020.csv -H 'If-None-Match: *' "$url/shorelines/lidar?date=2020-06-01&uncertainty_cm=50"

That gets 412 `name_taken` and changes nothing, even though it's the same survey. Under a free name it's an ordinary upload, and of several that are sent at once, just one succeeds. A bad file still gets its 400 first. Any other value of the header is ignored.

To make a write or an upload safe to retry, send an `idempotency-key` header. For a day, even across a restart, a repeat gets the first reply and changes nothing, and a different request under that key gets 409.

Both rates use one crossing for each date: the one nearest the transect's start, decided exactly, and of those at that very place the least uncertain. The list of crossings, the sheet and `crossing_count` include the others too.

The regression is the least-squares slope of distance against time, with weights of 1 / uncertainty². A year is 365.25 days. NOTES.md has the limits, and what was decided where the spec is silent.

## What's proved
**Crossings**
- After every change, a shoreline and a transect have a saved crossing just if they meet. It lies exactly on both, is the nearest such point to the transect's start, and has the shoreline's date and uncertainty.
- Adding, correcting or removing a shoreline does just that, and alters no other shoreline. Unless it runs into a limit (see below), a valid request is refused only if the shoreline to correct or remove isn't there, a new one would make more than 1,000, or the name is in use and the upload asked not to replace it.
- An upload that asks not to replace a shoreline leaves every saved one as it was. Reading that from `If-None-Match` is only tested.
- A transect never moves, and the baseline doesn't change while there's a transect.

**Casts**
- A new cast saves every transect that was worked out for it and no other, and never takes the total past 10,000. A refused one changes nothing. Working them out is only tested.
- Each of them passes the test for starting on the baseline that one sent by hand has to. What's proved of crossings, rates and kept rates covers them too.
- Removing a cast removes each transect that it still has, with its crossings. Unless it runs into a limit, it's refused only if there's no such cast.
- Casting and removing leave the baseline, the shorelines and the other casts as they were, and every other transect with its crossings and its kept rates.
- A cast is there just while it has a transect. A transect that was sent by hand never joins a cast, and a cast's transect leaves it only by being removed.

**Rates**
- A transect's rates are worked out from its saved crossings, and from no other transect's. Just one crossing counts for each date: the nearest, and of those at that place the least uncertain.
- Neither rate depends on the shorelines' names, on the order in which they came, or on any crossing that doesn't count.
- There's a rate if and only if the crossings have at least two dates, so never with fewer than two crossings.
- The end-point rate runs from the crossing that counts on the earliest date to the one that counts on the latest.
- Before it's rounded, that rate is within 0.001 cm a year of a separately written floating-point formula, and its sign never contradicts the two distances. The weighted rate's value is only tested.

**Spans of dates**
- A span's crossings, their order, their count and their rates are those that there would be if only the shorelines dated inside it had been uploaded. What's proved of rates holds of the crossings in a span too.
- `GET /transects/:name/rates` gives the rates for the span that it was asked for, and never takes those from the kept ones. That the sheets do the same, and that the list of crossings uses its span, is only tested.
- A span's rates are never kept.

**Kept rates**
- A transect's kept rates go out of date just when one of its crossings comes or goes, or changes its place, date or uncertainty. So changing a shoreline leaves those of every transect it doesn't cross.
- Without a span, `GET /transects/:name/rates` gives the kept rates if they're up to date, and otherwise works them out. It never gives those of another transect, even a removed one of the same name.
- The rates that are kept have the right count, dates and end-point rate. That their weighted rate is the one that was worked out is only tested. Those are the rates that you get without a span.
- Kept rates are dropped only once they're out of date or their transect has been removed. At most one set is kept for a name, and 20,000 in all. Removed transects' rates make way when that's reached.

Three of these are also checked on every change: the baseline doesn't move under a transect, a changed crossing puts the kept rates out of date, and a cast is there just while it has a transect. That a cast transect's ends differ, by at most 100 km in x and in y, is checked as each is made.

**Where the proofs stop**
- They leave out the server's limits. Any change can still be refused for lack of disk, memory or time, as the removal of a very large cast is, and an upload for the quota on trace files.
- They don't cover reading a request, or writing a reply or a sheet. They take the libraries' word for how the store and a lock behave.
- That no stale rate is served also needs each request to read the latest data, and a restart to clear the kept rates. Those two are only tested.

## What's only tested
- That the regression uses every date, its arithmetic, the rounding of both rates, and how near they come to exact arithmetic.
- What the replies and the sheet say, including each crossing's position. A plain model is compared with the crossings, the rates and the sheet, and with whether rates were kept, after each of a series of random changes. It has slanting transects, traces of thousands of points, and crashes.
- How many transects a cast has, their names, where they lie, which refusal it gets, and what its sheet says. They're compared with a plain walk along drawn baselines, and 10,000 of them with 60-digit arithmetic. The random changes above include casts.
- Reading `since` and `until`, and the reply to a bad span. All four routes' answers for drawn spans are compared with the plain model, and with the server's own once the other shorelines have been removed.
- That each route takes its own parameters and refuses any other.
- That following `next` gives each of a list's items once, and that any other `from` is refused.
- Which names get a ' in a sheet. No real spreadsheet is tried.
- Reading trace files, with a point for every line, and refusing one with a gap or a cell that runs past its line.
- That a transect starts on the baseline, that a valid baseline or transect is accepted, and that adding or removing a transect leaves the other transects and the shorelines alone.
- That a shoreline's file, crossings and rates change together or not at all through crashes and disk faults, that a cast does too, and that callers can act at once.
- That a refused or repeated upload changes nothing, and that every write honours its idempotency key. The compiler does check that no code calls the three functions, listed in package.stet, that are known to ignore it.
- The largest inputs, by test/largest.py and test/largest_cast.py and, with ten million crossings, slow/full.sh and slow/full_cast.sh.
- What a cast costs across a winding shore, by test/winding_cast.py.

## Memory
Traces and crossings are all held in memory: about 1.6 MB for a trace of 100,000 points, and 50 MB for a million crossings with short names. Give the server twice what your data needs, which is about 5 GB at the quotas. Its limit is `STET_MEMORY`, or else the container's or the machine's memory.

At three quarters of the limit, uploads get 507, and so can the removal of a large shoreline. To make room then, restart with a higher `STET_MEMORY`, such as 1300M in place of 1G, and remove shorelines.

A cast is one change, and needs extra memory until it's saved or removed. For 10,000 transects across 50 traces of 100,000 points, a limit of 512M is enough with short names, and 1G with the longest. It takes about 4 s, and other writes wait for it.

These figures are only measured by hand. With 10,000 transects and two shorelines, the server stays at about 27 MB through 200 corrections that are each followed by a download of the sheet.
