# Notes

## Open questions
None.

## Rules that must always hold
- Every percentile is within the relative error that I asked for.
- Every response time counts exactly once, even zero or an absurdly long one. In whatever order summaries are merged, and however reports are delayed, reordered or repeated, the answers are those of recording each accepted time once, in one place.
- I'm never told that a target was met when it wasn't, or missed when it wasn't. A window gets neither verdict until every report that it's owed has come. A target is only too close to call when its limit is in the percentile's own bucket.
- The number of a server's heard responses that were really over the limit is always between its two counts.
- A retired server is never missing from that period or a later one, until I put it on a new roster. Its retirement never changes what another server owes, and once it has succeeded, sending it again never changes anything.
- Every answer is true of the collector at one moment during that call, whatever else is going on.
- However often my dashboards ask, reports don't pile up behind them.
- A damaged summary is refused, and a call that's refused or runs out of memory changes nothing.
- My daemon can run for months. No input crashes or hangs it, and no call leaks memory, even if it runs out. A collector's memory follows the size of the reports that it keeps, and isn't a whole summary for each.
- Servers and their collector may run different builds. While the format's tag is the same, the same error and times give the same bytes, and those give the same answers.

## Other rules
### Summaries and targets
- A summary uses the coarsest buckets that keep it within its error, so its real error is a power of two: asking for 1% gives 1/128. Two summaries merge if their errors lead to the same buckets, as 1% and 1.5% do.
- A percentile may be from 0 to 100, and the 0th is the fastest response. Its `AtLeast` and `AtMost` have the true one between them, and are at most twice the error apart. A time of zero comes back exactly.
- A response that takes exactly a target's limit is within it, and a negative limit is refused.
- A percentage with a seventh decimal place is refused, and not rounded. Only a float's own rounding is forgiven, up to one part in 10^15, so `0.07 * 100` means 7.
- Damaged bytes give `ErrDamaged`, but intact bytes in another version of the format give `ErrUnknownFormat`.

### Periods and reports
- A period's number has to be 0 or more, and above any opened before. Its roster needs one or more distinct, nonempty names, which are compared by their bytes.
- Reports are compared by their bytes, so other bytes for the same counts are a conflict.
- A report whose own counts pass 2^63 - 1 is refused with `ErrTooMany`, and its server stays missing. So is any new report once a collector has accepted 2^63 - 1 of them.

### Retiring
- A retirement returns how many missing reports it wrote off, which may be none. The server still owes any earlier ones, and stays on each roster that it has reported for.
- A retirement is only a repeat if its first period is the same. A server that was retired from 1, and stayed on 2 by having reported, can still be retired from 2.
- fleetwatch pages as soon as a server is unheard, and judges the period again if its report comes late or it's retired. It only retires a server that it's told was switched off.

### Questions
- A window with a report missing is incomplete, even if what was heard is empty or too many to add up.
- `Missing` is sorted by period and then name. `Slowest` is sorted by `SurelyOver` and then `PossiblyOver`, highest first, and then by name.
- `Slowest` adds up each server by itself, so it's only refused as too many if one server's responses pass 2^63 - 1.
- A question reads its window in turns, oldest period first. A turn is about a millisecond, or one period's reports or one pass over the window's rosters if that takes longer. A change only waits for the turns that are under way, and a run of changes gets about a fifth of the time, however many goroutines are asking.
- A question that's running gives `ErrClosed` if the collector is closed, and `ErrNotKept` if a period is forgotten before it has been read, which takes at least two calls of `Open` during it.

### A call with several faults gets the first of these
- `Open`: a bad number, and then a bad roster.
- `Report`: a period that could still be opened (`ErrNotOpenYet`), any other that isn't kept, a name that's not on its roster, bytes that an empty summary's `Merge` would refuse, and a conflict.
- `Retire`: a first period that isn't kept, a name that's not on its roster or a repeat (both `ErrNotOnRoster`), and leaving a period with no names (`ErrBadRoster`).
- A question: a target of 1% or less or with too many places, a negative limit, a target over 100%, a window that runs backwards, a window that isn't all kept, and a name that's on none of its rosters.

### Copies and memory
- A copy of a `Summary` or a `Collector` is another name for the same one, so closing either closes both. One that the package didn't make counts as closed, and a nil pointer to one panics.
- Recording, judging a summary and retiring need no memory. A retired name is freed at once, and the rest of its place on a roster when the period is forgotten.
- While it runs, a question about a window needs up to a summary's memory (twice that for `Heard` and `HeardFrom`), a merge's, and that of any list that it returns.
