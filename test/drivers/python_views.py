# Calls the two lookups in lookups.py, whose words are GET and U+00E9, and fails on a wrong answer.
import array
import ctypes
import mmap
import struct
import tracemalloc

from lookups import longest, whole


def is_refused(find, *arguments, saying=""):
    try:
        find(*arguments)
    except TypeError as error:
        return saying in str(error)
    return False


mapped = mmap.mmap(-1, 3)
mapped.write(b"GET")
for text, result, length in [
    (memoryview(b"GET").cast("c"), 1, 3),
    (memoryview(b"G.E.T").cast("c")[::2], 1, 3),
    (memoryview(ctypes.create_string_buffer(b"GET", 3)), 1, 3),
    (memoryview(array.array("b", "é".encode())), 2, 2),
    (mapped, 1, 3),
    ([71, 69, 84], 1, 3),
    (array.array("H", [71, 69, 84]), 1, 3),
]:
    assert (whole(text), longest(text)) == (result, (result, length)), bytes(text)

assert longest(memoryview(b"a GET b").cast("c"), 2) == (1, 3)

for view in [memoryview(array.array("H", [71, 69, 84])), memoryview(b"GET").cast("B", (1, 3))]:
    for find in [whole, longest]:
        assert is_refused(find, view, saying="a view needs 1 dimension and 1-byte items"), view.format


def views_of(data):
    """Views of that memory, with each kind of item that it can hold, and in several shapes."""
    items = [ctypes.c_char, ctypes.c_byte, ctypes.c_ubyte, ctypes.c_bool, ctypes.c_uint16, Byte, Pair]
    for item in items:
        count = len(data) // ctypes.sizeof(item)
        for shape in [item * count, item * count * 1, item * 1 * count] + [item] * (count > 0):
            yield memoryview(shape.from_buffer_copy(data))

    for code in ["B", "b", "c", "?", "@B", "@b", "H", "h", "I", "f", "q", "d"]:
        size = struct.calcsize(code)
        count = len(data) // size
        whole_items = memoryview(data)[: count * size]
        yield whole_items.cast(code)
        if count > 0:
            yield whole_items.cast(code, (1, count))
            yield whole_items.cast(code, (count, 1))
            yield whole_items[:size].cast(code, ())


class Byte(ctypes.Structure):
    _fields_ = [("only", ctypes.c_ubyte)]


# Its views have the format B, though an item is two bytes.
class Pair(ctypes.Union):
    _fields_ = [("number", ctypes.c_uint16), ("first", ctypes.c_ubyte)]


def check(view):
    about = (view.format, view.shape, view.strides, bytes(view))
    starts = [0, 1, 2, 9, -1, -3, -99]
    if view.ndim == 1 and view.itemsize == 1:
        assert whole(view) == whole(bytes(view)), about
        assert all(longest(view, start) == longest(bytes(view), start) for start in starts), about
    else:
        assert is_refused(whole, view), about
        assert all(is_refused(longest, view, start) for start in starts), about


# Every view gets the answer for its bytes, or is refused.
for word in [b"", b"G", b"GE", b"GET", b"GETS", b"a GET b.", b"\xc3\xa9", b"\xc3\xa9\xff"]:
    for data in [word, word[::-1], bytes(part for byte in word for part in [byte, 0])]:
        for view in views_of(data):
            check(view)
            if view.ndim > 0:
                for step in [2, 3, -1, -2]:
                    check(view[::step])
                    check(view[1::step])

# A large view isn't copied, unless it's a whole input that has a step and isn't of unsigned bytes.
large = memoryview(b"GET" * 1_000_000)
tracemalloc.start()
for view in [large, large[::2], large.cast("c")]:
    assert whole(view) == 0
for view in [large, large[::4], large.cast("c"), large.cast("c")[::4]]:
    assert longest(view, 3) == (1, 3)
assert tracemalloc.get_traced_memory()[1] < 10_000
