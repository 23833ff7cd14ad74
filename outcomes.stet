// The refusals and verdicts that summaries and collectors share.

// Why a call was refused. A call that's refused changes nothing.
pub type Problem =
  // The relative error isn't from 0.01% to 100%.
  | bad_error
  // The batch has a time below zero.
  | negative_time
  // The summary would hold more than 2^63 - 1 times.
  | too_many
  // The percentage is out of range.
  | bad_percent
  // There are no response times to answer from.
  | empty
  // The limit is below zero.
  | negative_limit
  // The bytes aren't an intact summary.
  | damaged
  // The bytes are intact, but in a format that this build doesn't know.
  | unknown_format
  // The bytes are a summary that was made for a different error, and has different buckets.
  | different_accuracy
  // A collector has to keep at least one period.
  | bad_keep
  // The period's number is negative, or isn't above every one that was opened before.
  | bad_period
  // The roster isn't one or more distinct, nonempty names, or a retirement would empty one.
  | bad_roster
  // The period, or one in the window, was never opened or has been forgotten.
  | not_kept
  // The window's first period is after its last.
  | backward_window
  // The name isn't on the period's roster, or on any of a window's, or the retirement is a repeat.
  | not_on_roster
  // The server was already heard for that period, with different bytes.
  | conflict
  // The report is for a period that could still be opened.
  | not_open_yet

// Whether a latency target was met.
pub type Verdict =
  // The summary can't tell, since the limit is inside the percentile's bucket.
  | too_close
  | met
  | missed
  // A report that the window is owed hasn't come. Only a collector says this.
  | incomplete
