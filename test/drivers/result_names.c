// Prints what each lookup gives for its listed word.
#include <stdio.h>

DECLARATION

GENERATED

int main(void) {
  printf("%d %d\n", whole("size", 4), divided("size", 4));
  return 0;
}
