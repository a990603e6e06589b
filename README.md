# Transect Rate Service

An HTTP service that stores dated shorelines, finds where each crosses the transects cast from a baseline, and reports every transect's end-point rate and weighted regression rate. There are no accounts, so anyone who can reach it can read and change its data.

## Running it
    stet build
    tmp/main

It listens on `HOST` (127.0.0.1) and `PORT` (8080), and saves its data in the folder `DATA` (data). Coordinates are whole centimetres in one projected system. Draw the baseline on land, so that a positive rate is an advance and a negative one a retreat.

    url=127.0.0.1:8080
    curl -X PUT $url/baseline --json '{"points":[{"x":0,"y":0},{"x":10000,"y":0}]}'
    curl -X PUT $url/transects/t1 --json '{"start":{"x":500,"y":0},"end":{"x":500,"y":9000}}'
    printf 'x,y\n0,4000\n1000,4200\n' > 2000.csv
    printf 'x,y\n0,3500\n1000,3900\n' > 2020.csv
    curl -T 2000.csv "$url/shorelines/aerial?date=2000-06-01&uncertainty_cm=300"
    curl -T 2020.csv "$url/shorelines/lidar?date=2020-06-01&uncertainty_cm=50"
    curl $url/transects/t1/rates
    curl $url/rates.csv

Both of t1's rates are -20.00 cm a year.

| Route | What it does |
|-|-|
| `PUT`, `GET /baseline` | The baseline's `points`. It can't change while there's a transect. |
| `PUT`, `GET`, `DELETE /transects/:name` | A transect's `start`, on the baseline, and its `end`. |
| `PUT /shorelines/:name?date=&uncertainty_cm=` | Adds a shoreline, or corrects it by replacing it. The body is CSV with columns `x` and `y`. |
| `PATCH /shorelines/:name` | Corrects its `date`, its `uncertainty_cm` or both. |
| `GET`, `DELETE /shorelines/:name` | Shows or removes it. |
| `GET /shorelines/:name/trace` | Its file, as it was uploaded. |
| `GET /transects`, `GET /shorelines` | Lists by name, `?limit=` 100 at a time (up to 1,000). Pass a page's `next` as `?from=`. |
| `GET /transects/:name/crossings` | Where each shoreline crosses, and how far from the transect's start, by date. |
| `GET /transects/:name/rates` | Its `rates`, or null if it has none, and when they were worked out. |
| `GET /rates.csv` | A sheet with a row for each crossing, beside its transect's rates. |
| `GET /healthz` | Says that the service is up. |

The regression is the least-squares slope of distance against time, with weights of 1 / uncertainty². A year is 365.25 days. NOTES.md has the limits, and what was decided where the spec is silent.

## What's proved
- The crossing found for a trace and a transect lies exactly on both, and is the nearest such point to the transect's start. None is found only if they don't meet.
- After every change, the saved crossings are just those of the saved shorelines and transects.
- Given a transect's crossings, there's a rate if and only if they have at least two dates, so never with fewer than two crossings. The end-point rate is worked out from a crossing on the earliest date and one on the latest.
- Rates are kept under their transect's revision. A change to its crossings gives it a revision that its name has never had, and no other change alters its revision.
- The baseline doesn't change while there's a transect.

The baseline rule, and that changed crossings get a new revision, are also checked on every change. The proofs take the store library's word for what its tables do.

## What's only tested
- The arithmetic of both rates, which is in floating point, and the choice among crossings on one date. They're compared with a plain model, and the regression with exact arithmetic too.
- Fetching a transect's crossings for its rates, and that kept rates are served until its revision changes and no longer.
- Reading trace files, that a transect starts on the baseline, and what the replies and the sheet say.
- That a shoreline is saved whole or not at all through crashes and disk faults, and that callers can act at once.
- The largest inputs, by test/largest.py and, with ten million crossings, slow/full.sh.
