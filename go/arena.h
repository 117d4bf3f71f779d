// An arena is the memory of one call, which goes back to the system when the call ends.
//
// malloc would keep much of it, once for each thread that has made a large call. Even glibc's
// malloc_trim leaves some for each, and its settings would apply to the whole service.
#include "lib/sourcing.h"

// Returns a heap that has an arena of its own, or NULL if there's no memory for one.
sourcing_Heap *sourcing_arena_open(void);

// Frees the heap, and every value that was made with it.
void sourcing_arena_close(sourcing_Heap *heap);
