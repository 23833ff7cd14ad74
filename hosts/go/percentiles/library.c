// Has cgo compile the C that comes with the library.
#include "lib/percentiles_rt.c"
#include "lib/percentiles_try.c"
