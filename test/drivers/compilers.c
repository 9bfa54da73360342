// Reads lines of a lookup's index and an input in hex, and prints each lookup's answer.
#define _DEFAULT_SOURCE
#include <stdio.h>
#include <stdlib.h>
#include <string.h>
#include <sys/mman.h>

typedef int Lookup(const char *, size_t);
extern Lookup NAMES;
static Lookup *const lookups[] = {NAMES};

int main(void) {
  // Each input ends where an unreadable page begins, so a read past its end is a crash.
  enum { room = 1 << 16 };
  char *area = (char *)mmap(NULL, 2 * room, PROT_READ | PROT_WRITE, MAP_PRIVATE | MAP_ANONYMOUS, -1, 0);
  if (area == MAP_FAILED || mprotect(area + room, room, PROT_NONE) != 0) return 1;

  static char line[2 * room];
  while (fgets(line, sizeof line, stdin)) {
    char *hex = strchr(line, ':') + 1;
    size_t size = strlen(hex) / 2;
    char *input = area + room - size;
    for (size_t at = 0; at < size; at++) {
      char digits[] = {hex[2 * at], hex[2 * at + 1], 0};
      input[at] = (char)strtol(digits, NULL, 16);
    }

    printf("%d\n", lookups[atoi(line)](input, size));
  }

  return 0;
}
