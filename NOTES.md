# Notes

## Open questions
- **Is a target met when there was no traffic?** SPEC.md doesn't say. Silence may be an outage, so an empty summary gives no verdict and no percentile, but an error that the daemon can page on.
- **Should summaries of different accuracies merge?** Today they're refused unless their buckets are the same, so changing the fleet's accuracy means changing it on every server and the collector together.

## Rules that must always hold
1. Every percentile is within the relative error that I asked for.
2. Merging summaries, in any order, gives the same answers as recording everything in one place.
3. I'm never told that a target was met when it wasn't, or missed when it wasn't. It's only too close to call when the limit is in the percentile's own bucket.
4. Every response time is counted exactly once, even zero or an absurdly long one.
5. A damaged summary is refused, and a call that's refused or runs out of memory changes nothing.
6. No input crashes or hangs my daemon.
7. My daemon can run for months: no call leaks memory, even if it runs out.
8. Servers and their collector may run different builds. While the format's tag is the same, the same error and times give the same bytes, and those give the same answers.

## Other rules
- A summary uses the coarsest buckets that keep it within its error, so its real error is a power of two: asking for 1% gives 1/128. Two summaries merge if their errors lead to the same buckets, as 1% and 1.5% do.
- A target of 0%, or with a negative limit, is refused. The 0th percentile is the fastest response.
- A percentage with a seventh decimal place is refused, and not rounded. Only a float's own rounding is forgiven, up to one part in 10^15, so `0.07 * 100` means 7.
- Intact bytes in another version of the format give `ErrUnknownFormat`, and not `ErrDamaged`.
