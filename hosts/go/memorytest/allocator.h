#include <stdint.h>

void install_allocator(void);
int64_t bytes_held(void);
