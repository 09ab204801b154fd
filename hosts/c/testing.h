// What the C tests share.
#ifndef TESTING_H
#define TESTING_H

#include <stdio.h>
#include <stdlib.h>
#include <string.h>
#include "cam.h"

#define EXPECT(condition)                                             \
  do {                                                                \
    if (!(condition)) {                                               \
      fprintf(stderr, "%s:%d: %s\n", __FILE__, __LINE__, #condition); \
      exit(1);                                                        \
    }                                                                 \
  } while (0)

// The toy of README.md's examples.
static const cam_Toy bird = {
  .roller_radius = 5, .slope_limit = 30, .tolerance = 0.2, .min_radius = 8, .box_width = 151,
};

static inline cam_Toy bird_in_box(int64_t box_width) {
  cam_Toy toy = bird;
  toy.box_width = box_width;
  return toy;
}

// An array is filled with this before a call, to show which of its bytes the call wrote.
enum { OLD_BYTE = 0xA5 };

static inline bool is_untouched(const void *start, const void *end) {
  for (const unsigned char *byte = start; byte != end; byte++) {
    if (*byte != OLD_BYTE) return false;
  }
  return true;
}

#endif
