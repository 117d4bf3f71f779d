#include "arena.h"

#include <stdlib.h>
#include <sys/mman.h>

enum {
  // A call may hold this much of malloc's memory, so an ordinary basket needs no system call.
  malloc_allowance = 1 << 20,
  // A larger block than this is mapped by itself, and unmapped as soon as it's freed.
  largest_cut = 1 << 20,
  // The others are cut from regions of this size.
  region_size = 16 << 20,
  // They're rounded up to one of this many sizes, 32 for each doubling, so that freed ones can be reused.
  class_count = 385,
};

// This comes before each block and each region.
typedef struct Header {
  _Alignas(16) size_t size;  // It includes the header.
  union {
    bool is_from_malloc;  // for a block that's in use
    struct Header *next;  // for a freed block, or a region
  };
} Header;

typedef struct {
  sourcing_Heap heap;
  size_t from_malloc;
  Header *regions;
  size_t cut;  // How much of the newest region has been handed out.
  Header *freed[class_count];
} Arena;

// Rounds a size up to that of its class, which is a multiple of 16, and returns the class.
static size_t round_to_class(size_t *size) {
  size_t shift = 4;
  while (*size > (size_t)64 << shift) shift++;
  size_t units = ((*size - 1) >> shift) + 1;
  *size = units << shift;
  return 32 * (shift - 4) + units;
}

static Header *map(size_t size) {
  void *pages = mmap(NULL, size, PROT_READ | PROT_WRITE, MAP_PRIVATE | MAP_ANON, -1, 0);
  if (pages == MAP_FAILED) return NULL;
#ifdef MADV_HUGEPAGE
  madvise(pages, size, MADV_HUGEPAGE);  // Each call's pages are new, and large ones are quicker to get.
#endif
  return pages;
}

static Header *cut(Arena *arena, size_t *size) {
  Header **freed = &arena->freed[round_to_class(size)], *block = *freed;
  if (block) {
    *freed = block->next;
    return block;
  }

  if (!arena->regions || *size > region_size - arena->cut) {
    Header *region = map(region_size);
    if (!region) return NULL;
    region->next = arena->regions;
    arena->regions = region;
    arena->cut = sizeof(Header);
  }

  block = (Header *)((char *)arena->regions + arena->cut);
  arena->cut += *size;
  return block;
}

static void *allocate(void *context, size_t wanted) {
  Arena *arena = context;
  size_t size;
  if (__builtin_add_overflow(wanted, sizeof(Header), &size)) return NULL;

  bool is_from_malloc = size <= malloc_allowance - arena->from_malloc;
  Header *block = is_from_malloc ? malloc(size) : size > largest_cut ? map(size) : cut(arena, &size);
  if (!block) return NULL;
  if (is_from_malloc) arena->from_malloc += size;
  *block = (Header){.size = size, .is_from_malloc = is_from_malloc};
  return block + 1;
}

static void release(void *context, void *contents) {
  Arena *arena = context;
  Header *block = (Header *)contents - 1;
  if (block->is_from_malloc) {
    arena->from_malloc -= block->size;
    free(block);
  } else if (block->size > largest_cut) {
    munmap(block, block->size);
  } else {
    Header **freed = &arena->freed[round_to_class(&block->size)];
    block->next = *freed;
    *freed = block;
  }
}

sourcing_Heap *sourcing_arena_open(void) {
  Arena *arena = calloc(1, sizeof(Arena));
  if (!arena) return NULL;
  arena->heap = (sourcing_Heap){.allocate = allocate, .release = release, .context = arena};
  return &arena->heap;
}

void sourcing_arena_close(sourcing_Heap *heap) {
  Arena *arena = (Arena *)heap;  // The heap is its first field.
  sourcing_free_heap(heap);
  while (arena->regions) {
    Header *region = arena->regions;
    arena->regions = region->next;
    munmap(region, region_size);
  }

  free(arena);
}
