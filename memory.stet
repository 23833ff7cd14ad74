// Memory that the host needs for its own bookkeeping.

must not panic

// Returns zeroed memory from the library's allocator, so that whatever counts or limits the
// library's memory covers this too. It's a single allocation, so running out leaks nothing.
export fn zeroed_words(count: Size) -> List<Int> {
  claim terminates

  List.filled(count, 0)
}
