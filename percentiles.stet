// Folds response times into small summaries that can be merged across a fleet.
