# Notes

## Open questions
None.

## Rules that must always hold
- Every percentile is within the relative error that I asked for.
- Every response time counts exactly once, even zero or an absurdly long one. In whatever order summaries are merged, and however reports are delayed, reordered or repeated, the answers are those of recording each accepted time once, in one place.
- I'm never told that a target was met when it wasn't, or missed when it wasn't. A window gets neither verdict until every report that it's owed has come. A target is only too close to call when its limit is in the percentile's own bucket.
- The number of a server's heard responses that were really over the limit is always between its two counts.
- A retired server is never missing from that period or a later one, until I put it on a new roster. Its retirement never changes what another server owes, and once it has succeeded, sending it again never changes anything.
- Every answer is true of the collector at one moment during that call, whatever else is going on.
- However often my dashboards ask, reports don't pile up behind them.
- A damaged summary is refused, and a call that's refused or runs out of memory changes nothing.
- My daemon can run for months. No input crashes or hangs it, and no call leaks memory, even if it runs out. A collector's memory follows the size of the reports that it keeps, and isn't a whole summary for each.
- Servers and their collector may run different builds. While the format's tag is the same, the same error and times give the same bytes, and those give the same answers.

## Other rules
- A summary uses the coarsest buckets that keep it within its error, so its real error is a power of two: asking for 1% gives 1/128. Two summaries merge if their errors lead to the same buckets, as 1% and 1.5% do.
- A target with a negative limit is refused. The 0th percentile is the fastest response.
- A percentage with a seventh decimal place is refused, and not rounded. Only a float's own rounding is forgiven, up to one part in 10^15, so `0.07 * 100` means 7.
- A `Summary` that the package didn't make counts as closed, and so does such a `Collector`. A nil pointer to either panics, as is usual in Go.
- Intact bytes in another version of the format give `ErrUnknownFormat`, and not `ErrDamaged`.
- Silence gives no verdict: a complete window with no responses gives `ErrEmpty`, as an empty summary does.
- A period's number is checked before its roster. A question's target or limit is checked before its window, and its window before its name.
- A window with a report missing is incomplete, even if what was heard is empty or too many to add up.
- Who is slow adds up each server by itself, so it's only refused as too many if one server's responses pass 2^63 - 1.
- Reports are compared by their bytes, so other bytes for the same counts are a conflict.
- A report whose own counts pass 2^63 - 1 is refused with `ErrTooMany`, and its server stays missing. So is any new report once a collector has accepted 2^63 - 1 of them.
- Retiring a server that has reported for every period from the first one on succeeds, and writes off nothing.
- A retirement is only a repeat if its first period is the same. A server that was retired from 1, and stayed on 2 by having reported, can still be retired from 2.
- fleetwatch pages as soon as a server is unheard, and judges the period again if its report comes late or it's retired. It only retires a server that it's told was switched off.
