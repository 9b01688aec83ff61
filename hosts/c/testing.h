// What the C tests share.
#include <stdio.h>
#include <stdlib.h>
#include "flex.h"

#define EXPECT(condition) \
  do { \
    if (!(condition)) { \
      fprintf(stderr, "%s:%d: failed: %s\n", __FILE__, __LINE__, #condition); \
      exit(1); \
    } \
  } while (0)

static inline flex_BoxId added(flex_BoxIdOrProblem result) {
  EXPECT(result.kind == flex_BoxIdOrProblem_ok);
  return result.ok;
}
