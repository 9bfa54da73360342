// Reads lines of a longest match's index and an input in hex, and prints each result and length.
#define _DEFAULT_SOURCE
#include <stdio.h>
#include <stdlib.h>
#include <string.h>
#include <sys/mman.h>

typedef int Lookup(const char *, size_t, size_t *);
extern Lookup NAMES;
static Lookup *const lookups[] = {NAMES};
static const size_t longest_words[] = {LONGEST_WORDS};

int main(void) {
  // An unreadable page begins where the input ends, or else one byte beyond the longest word.
  enum { room = 1 << 16 };
  char *area = (char *)mmap(NULL, 2 * room, PROT_READ | PROT_WRITE, MAP_PRIVATE | MAP_ANONYMOUS, -1, 0);
  if (area == MAP_FAILED || mprotect(area + room, room, PROT_NONE) != 0) return 1;

  static char line[2 * room];
  while (fgets(line, sizeof line, stdin)) {
    int index = atoi(line);
    char *hex = strchr(line, ':') + 1;
    size_t size = strlen(hex) / 2;
    size_t readable = size > longest_words[index] ? longest_words[index] + 1 : size;
    char *input = area + room - readable;
    for (size_t at = 0; at < readable; at++) {
      char digits[] = {hex[2 * at], hex[2 * at + 1], 0};
      input[at] = (char)strtol(digits, NULL, 16);
    }

    size_t length = room;
    int result = lookups[index](input, size, &length);
    printf("%d %zu\n", result, length);
  }

  return 0;
}
