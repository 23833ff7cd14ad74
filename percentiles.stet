// The library's entry, which is the file that's built for Go. A build has each `export fn` in the
// modules that its entry reaches, so these imports are here only to export them.

import ./collector
import ./memory
import ./questions
import ./roster
import ./summary

// A panic would cost the daemon its summary or collector.
must not panic
