// Prints what the lookup gives for each line of the input.
#include <stdio.h>
#include <string.h>

GENERATED

int main(void) {
  char line[100];
  while (fgets(line, sizeof line, stdin)) printf("%d\n", method_of(line, strcspn(line, "\n")));
  return 0;
}
