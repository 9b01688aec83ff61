// What the C tests share.
#include <stdio.h>
#include <stdlib.h>
#include "flex.h"

#define EXPECT(condition) \
  do { \
    if (!(condition)) { \
      fprintf(stderr, "%s:%d: failed: %s\n", __FILE__, __LINE__, #condition); \
      exit(1); \
    } \
  } while (0)

static inline flex_BoxId added(flex_BoxIdOrProblem result) {
  EXPECT(result.kind == flex_BoxIdOrProblem_ok);
  return result.ok;
}

static inline void set_hidden(flex_Tree *tree, flex_BoxId box, bool hidden) {
  flex_StyleOrProblem style = flex_Tree_style(tree, &box);
  EXPECT(style.kind == flex_StyleOrProblem_ok);
  style.ok.hidden = hidden;
  EXPECT(flex_Tree_set_style(tree, &box, &style.ok).kind == flex_NothingOrProblem_ok);
}
