# Notes

## Open questions about the spec
- **Which crossing counts if one shoreline meets a transect several times,** as around a spit? The one nearest the baseline is recorded, and the others aren't.
- **What if crossings share a date?** If all of a transect's do, no time has passed, so it has no rate. If several are the earliest or the latest, the end-point rate takes the least uncertain, and of those the first by shoreline name. The regression uses them all.
- **Must kept rates outlast a restart?** Crossings are saved, but rates are kept in memory. After a restart, or if that memory runs short, they're worked out again from the same crossings, and come out the same.
- **Is there one baseline, and which side is it on?** There's one for the whole service, taken to be on land, so a positive rate is an advance. With a baseline at sea, the signs mean the opposite.
- **Who may change the data?** The spec names no accounts, so anyone who can reach the service may.

## Rules that must always hold
1. A crossing is recorded only at a point that lies exactly on both the shoreline and the transect, and no shoreline that meets a transect is missed.
2. The end-point rate uses exactly the earliest and the latest dated crossings.
3. A transect with fewer than two crossings gets no rate at all, never a rate of zero.
4. Changing a shoreline leaves the kept rates of every transect it doesn't cross untouched.
5. Nobody is served a rate from before a change to that transect's crossings.
6. The baseline doesn't move while a transect is cast from it.
7. A shoreline is saved whole, with its file and its crossings, or not at all.
