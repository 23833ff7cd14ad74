// An allocator that counts the library's bytes, and can run out. Any thread may call it.

#include "allocator.h"

#include <stdatomic.h>
#include <stdlib.h>
#include <string.h>

#include "../percentiles/lib/percentiles.h"

// This goes before each block, and keeps it aligned as malloc's are.
typedef union {
  size_t size;
  max_align_t alignment;
} Header;

static _Atomic int64_t held, peak, allocations_left = INT64_MAX;

static Header *header_of(void *block) { return (Header *)block - 1; }

static void *allocate(size_t size) {
  if (allocations_left-- <= 0) return NULL;
  Header *header = calloc(1, sizeof(Header) + size);
  if (!header) return NULL;
  header->size = size;
  int64_t now = held += size, most = peak;
  while (now > most && !atomic_compare_exchange_weak(&peak, &most, now)) {}
  return header + 1;
}

static void release(void *block) {
  if (!block) return;
  held -= header_of(block)->size;
  free(header_of(block));
}

static void *resize(void *block, size_t size) {
  void *moved = allocate(size);
  if (moved && block) {
    size_t old_size = header_of(block)->size;
    memcpy(moved, block, old_size < size ? old_size : size);
    release(block);
  }
  return moved;
}

void install_allocator(void) {
  static const percentiles_Allocator counting = {
      .allocate = allocate, .allocate_zeros = allocate, .resize = resize, .release = release};
  percentiles_use_allocator(&counting);
}

int64_t bytes_held(void) { return held; }

int64_t take_peak(void) { return atomic_exchange(&peak, held); }

void allow_allocations(int64_t count) { allocations_left = count; }
