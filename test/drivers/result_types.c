// Prints what each lookup gives for a listed word, and then for another.
#include <stdio.h>

typedef struct { int first, second; } Pair;

static Pair pair_of(int first, int second) {
  Pair made = {first, second};
  return made;
}

GENERATED

static void show(const char *word) {
  printf("%lld %.17f %s ", whole(word, 3), fraction(word, 3), text(word, 3));
  printf("%d %d\n", pair(word, 3).first, pair(word, 3).second);
}

int main(void) {
  show("yes");
  show("yet");
  return 0;
}
