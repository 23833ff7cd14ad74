#include <stdint.h>

void install_allocator(void);
int64_t bytes_held(void);

// Returns the most bytes that were held since the last call of this.
int64_t take_peak(void);

// Lets this many more allocations succeed, and fails the rest.
void allow_allocations(int64_t count);
