// Checks what each longest match gives, and which results it evaluates.
#include <assert.h>
#include <string.h>

typedef struct { int first, second; } Pair;

static Pair pair_of(int first, int second) {
  Pair made = {first, second};
  return made;
}

static int notes, last_note;
static int note(int number) { return notes++, last_note = number; }

#define TOKEN(word) kw_##word
enum { kw_length = 3, length = 4 };

GENERATED

static int notes_only(const char *text, int number) {
  size_t size;
  notes = 0;
  return noted(text, strlen(text), &size) == number && notes == 1 && last_note == number;
}

int main(void) {
  assert(notes_only("<<=x", 3) && notes_only("<<x", 2) && notes_only("x", 0));

  size_t size = 9;
  assert(noted("<<=", 2, &size) == 2 && size == 2);

  Pair both = pair("<<x", 3, &size);
  assert(both.first == 2 && both.second == 20 && size == 2);
  assert(wide("<=", 2, &size) == 90071992547409934 && size == 2);
  assert(strcmp(text("<", 1, &size), "word 1") == 0 && size == 1);
  assert(named("<<=", 3, &size) == 10 && size == 3);
  return 0;
}
