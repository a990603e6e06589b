# Transect Rate Service

This HTTP service tells coastal researchers how fast a shore advances or retreats. You upload surveys of the shore from different dates, and download a sheet of its rates of change all along the coast.

- A **shoreline** is one survey's trace of the shore, with its date and its uncertainty.
- The **baseline** is a fixed line that you draw along the coast, on land. The service has just one.
- A **transect** is a straight line from the baseline out to sea. The service measures how far along it each shoreline crosses.
- A **cast** is a row of evenly spaced transects that the service places along the whole baseline.
- The **end-point rate** is the distance from a transect's earliest crossing to its latest, divided by the years between them.
- The **weighted rate** uses every date. It's the least-squares slope of distance against time, with weights of 1 / uncertainty².

Coordinates are whole centimetres in one projected system. Rates are in centimetres for a year of 365.25 days, and a negative one is a retreat.

## From a baseline to a sheet
Build the server, and start it:

    stet build
    tmp/main

In another terminal, draw a baseline, cast a transect every 50 m, upload two surveys, and ask for the sheet:

    url=127.0.0.1:8080
    curl -X PUT $url/baseline --json '{"points":[{"x":0,"y":0},{"x":10000,"y":0}]}'
    curl -X PUT $url/casts/north --json '{"spacing_cm":5000,"length_cm":9000,"side":"left"}'
    printf 'x,y\n0,4000\n10000,4000\n' > 2000.csv
    printf 'x,y\n0,3600\n10000,4200\n' > 2020.csv
    curl -T 2000.csv "$url/shorelines/aerial?date=2000-06-01&uncertainty_cm=300"
    curl -T 2020.csv "$url/shorelines/lidar?date=2020-06-01&uncertainty_cm=50"
    curl $url/casts/north/rates.csv

The shore has lost 20 cm a year at one end, and gained 10 at the other:

    transect,along_cm,start_x,start_y,end_x,end_y,crossing_count,earliest,latest,end_point_cm_per_year,weighted_cm_per_year
    north-00001,0,0,0,0,9000,2,2000-06-01,2020-06-01,"-20.00","-20.00"
    north-00002,5000,5000,0,5000,9000,2,2000-06-01,2020-06-01,"-5.00","-5.00"
    north-00003,10000,10000,0,10000,9000,2,2000-06-01,2020-06-01,10.00,10.00

## Placing transects
| Route | What it does |
|-|-|
| `PUT`, `GET /baseline` | Sets or shows its `points`, which can't change while there's a transect. |
| `PUT`, `GET`, `DELETE /casts/:name` | Makes or shows a cast, or removes it with its transects. |
| `PUT`, `GET`, `DELETE /transects/:name` | Adds, shows or removes one transect, which has two points: a `start` on the baseline, and an `end`. |

A cast starts a transect at every multiple of its spacing, up to and including the baseline's end. Each runs to the `left` or `right`, as you walk from the first point with x east and y north. It's at a right angle to the line between the baseline's points half of `smoothing_cm` before and after its start. The smoothing defaults to the spacing, and the ends are rounded to the nearest centimetre.

You can remove one of a cast's transects, as at a harbour. The cast goes when its last one does.

## Uploading surveys
| Route | What it does |
|-|-|
| `PUT /shorelines/:name?date=&uncertainty_cm=` | Adds a shoreline, or replaces the one of that name. |
| `PATCH /shorelines/:name` | Corrects its `date`, its `uncertainty_cm` or both. |
| `GET`, `DELETE /shorelines/:name` | Shows or removes it. |
| `GET /shorelines/:name/trace` | Gives its file, as it was uploaded. |

The file is CSV with columns `x` and `y`, and one line for each point, in order along the shore. An empty line between two points gets 400, and so does a quoted cell that runs past its line. A lone `"` opens such a cell, so write a ditto mark as `""""`.

A trace is one unbroken line. Other columns are ignored, so one such as `part` doesn't split it. Upload each piece of a survey as its own shoreline, and give them all one date. An island that's dated a day after its mainland counts as a later survey, and makes a still shore seem to move.

To be sure that you replace nothing, send `If-None-Match: *`. A name that's in use then gets 412 `name_taken`, even for the same survey.

## Reading the rates
| Route | What it does |
|-|-|
| `GET /transects/:name/crossings` | Lists where each shoreline crosses, by date. |
| `GET /transects/:name/rates` | Gives its `rates`, which are null without crossings on two dates. |
| `GET /casts/:name/rates.csv` | Gives a row for each of the cast's transects, in order along the baseline. |
| `GET /rates.csv` | Gives a row for every crossing, beside its transect's rates. |

Both rates use one crossing for each date: the one nearest the transect's start, and of those at that very place the least uncertain. The others are still listed, and are in `crossing_count`. A transect's rates are kept in memory until its crossings change.

To use only the shorelines from a span of dates, add `?since=2010-06-01&until=2020-12-31` to any of the four. Both days are inside the span, and either may be left out. `earliest` and `latest` are still the dates of crossings. A date that's empty, invalid or given twice gets 400, and so does a `since` that's after `until`.

## Calling it from a script
- `GET /transects`, `/casts` and `/shorelines` list 100 items by name, or up to 1,000 with `?limit=`. Pass a page's `next` as `?from=`, until it's null. A `next` stays good across removals and restarts. An empty `from` gives the first page, and one in any other form gets 400.
- A parameter that a route doesn't take gets 400, which names it. Capitals matter. Only `GET /healthz`, which says that the service is up, ignores them.
- To make a write safe to retry, send an `idempotency-key` header. For a day, even across a restart, a repeat gets the first reply and changes nothing, and a different request under that key gets 409.

NOTES.md has the limits and the finer rules.

## Looking after the server
It listens on `HOST` (127.0.0.1) and `PORT` (8080), and saves its data in the folder `DATA` (data). There are no accounts, so anyone who can reach it can read and change everything.

**To back the data up,** stop the server cleanly, as by SIGTERM, and copy the whole folder. To restore it, start with `DATA` set to the copy. A copy that's cut short after a kill can open with surveys missing.

**Give it twice the memory that your data needs,** which is about 5 GB at the quotas. A trace of 100,000 points takes about 1.6 MB, and a million crossings with short names 50 MB. Casting 10,000 transects across 50 such traces needs a limit of 512M, or 1G with the longest names. The limit is `STET_MEMORY`, or else the container's or the machine's memory. These figures were measured by hand.

**When memory is full,** uploads and a cast's removal usually get 503, "low on memory", and sometimes 507. Trying again may not help. With `STET_MEMORY=512M`, a cast of 10,000 transects and 169 long traces, all 15 tries got that 503, though a shoreline could still be removed. So remove shorelines, and if that's refused too, first restart with a higher limit.

**A large cast takes a few seconds,** and other writes wait for it. If it gets 422 `over_cpu`, check that each file's rows follow the shore, and haven't been sorted. Or remove the shorelines, cast, and upload them again: one that then gets the 422 is at fault. If a cast is too large to remove at once, remove some of its transects first.

## What's proved
`stet prove` checks these for every input.
- **Crossings.** A shoreline and a transect have a saved crossing just if they meet. It lies exactly on both, is the nearest such point to the transect's start, and has the shoreline's date and uncertainty. A transect never moves, and nor does the baseline under it.
- **Shorelines.** Adding, correcting or removing one does just that, and alters no other. A valid request is refused only for a missing shoreline, for the quota of 1,000, or for a name in use that it was told not to replace.
- **Casts.** A new cast saves just the transects that were worked out for it, all starting on the baseline and within the quota, or else changes nothing. Removing it removes them and their crossings. Neither change alters the baseline, a shoreline, or another cast or transect. A cast is there just while it has a transect, and a saved transect never joins one, or leaves it except by being removed.
- **Rates.** A transect has rates just if its crossings have two dates. They depend only on its own crossings that count, and not on the shorelines' names or order. The end-point rate runs from the earliest of those to the latest. Before rounding, it's within 0.001 cm a year of a separately written floating-point formula.
- **Spans.** A span's crossings and rates are those that there would be if only its shorelines had been uploaded. `GET /transects/:name/rates` uses the span that it's given, and a span's rates are never kept.
- **Kept rates.** They're the ones that were worked out for that transect. They go out of date just when its crossings change, and are dropped only then or once it's removed. At most 20,000 sets are kept.

Three rules are also checked on every change: the baseline doesn't move under a transect, a changed crossing puts the kept rates out of date, and a cast is there just while it has a transect. That a cast transect's ends differ, by at most 100 km in x and in y, is checked as each is made.

The proofs take the libraries' word for how the store and a lock behave. They leave out the server's limits, so any change can still be refused for lack of disk, memory or time, and an upload for the quota on files.

## What's only tested
`stet test --scripts` checks these on examples. It also compares the server with a plain model, through random changes and crashes.
- The weighted rate uses every date and has the right value, and both rates are rounded rightly.
- A cast works out the right number of transects, with the right names and places, or gets the right refusal.
- A valid baseline or transect is accepted, one that's sent by hand starts on the baseline, and adding or removing it leaves the rest alone.
- Requests are read rightly, including trace files, spans, parameters, `from` and `If-None-Match`.
- Replies, lists and sheets say what they should, for the span that was asked for. No real spreadsheet is tried.
- Each request reads the latest data, and a restart clears the kept rates. Without those two, a stale rate could be served.
- A change is saved whole or not at all, through crashes, disk faults, the time limit and callers who act at once. Every write honours its idempotency key, and a backup opens.
- The largest inputs succeed, even on a winding shore. The scripts in slow/, which you run by hand, try ten million crossings.
