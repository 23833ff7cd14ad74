# percentiles

A library for a Go monitoring daemon that folds response times into small, mergeable summaries and says whether a service is meeting its latency target.
