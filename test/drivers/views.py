# Calls the two lookups in lookups.py, whose words are GET and U+00E9, and fails on a wrong answer.
import array
import ctypes
import mmap

from lookups import longest, whole


def is_refused(find, *arguments):
    try:
        find(*arguments)
    except TypeError:
        return True
    return False


mapped = mmap.mmap(-1, 3)
mapped.write(b"GET")
for text, result, length in [
    (memoryview(b"GET").cast("c"), 1, 3),
    (memoryview(b"G.E.T").cast("c")[::2], 1, 3),
    (memoryview(ctypes.create_string_buffer(b"GET", 3)), 1, 3),
    (memoryview(array.array("b", "é".encode())), 2, 2),
    (mapped, 1, 3),
]:
    assert (whole(text), longest(text)) == (result, (result, length)), bytes(text)

assert longest(memoryview(b"a GET b").cast("c"), 2) == (1, 3)

for view in [memoryview(array.array("H", [71, 69, 84])), memoryview(b"GET").cast("B", (1, 3))]:
    assert is_refused(whole, view) and is_refused(longest, view), view.format
