# Reads lines of a lookup's index and an input in hex, and prints each lookup's answer. The input is
# passed in every type that can hold it, and if their answers differ, all of those are printed.
import sys

from lookups import *


class Token(str):
    pass


def forms_of(data):
    forms = [data, bytearray(data), *(memoryview(data).cast(code) for code in "Bbc")]
    try:
        text = data.decode("utf-8", "surrogatepass")
    except UnicodeDecodeError:
        return forms  # No str has these bytes.
    return forms + [text, Token(text)]


lookups = [NAMES]
for line in sys.stdin:
    index, digits = line.split(":")
    print(*{lookups[int(index)](form) for form in forms_of(bytes.fromhex(digits))})
