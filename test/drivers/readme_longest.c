// Prints the result and the length that the longest match gives for one input.
#include <stdio.h>

GENERATED

int main(void) {
  size_t length;
  int result = method_of("int(", 4, &length);
  printf("%d %zu\n", result, length);
  return 0;
}
