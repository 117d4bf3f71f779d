// The C that's generated along with the library. cgo only compiles files in the package's folder.
#include "lib/sourcing_rt.c"
#include "lib/sourcing_try.c"
