# Calls the longest match in lookup.py, whose words are U+2264, < and the byte C3, from many starts.
import time
import tracemalloc
import typing

# With only these built-in names, the lookup can't import, or lean on one that a module might reuse.
module = {"__builtins__": {"bytes": None}}
exec(open("lookup.py").read(), module)
find = module["find"]

takes = {"kw": str | bytes | bytearray | memoryview, "kw_start": int, "return": tuple[int, int]}
assert typing.get_type_hints(find, globals()) == takes


def forms_of(text):
    data = text.encode()
    return [text, data, bytearray(data), memoryview(data)]


assert [find(form) for form in forms_of("≤x")] == [(1, 1), (1, 3), (1, 3), (1, 3)]
assert find("é≤x", 1) == (1, 1)
assert [find(form, 2) for form in forms_of("é≤x")[1:]] == [(1, 3)] * 3
assert find("é") == (3, 1)
assert [find("a<", start) for start in [1, -1, 0, 2, 9]] == [(2, 1), (2, 1), (0, 0), (0, 0), (0, 0)]

for text in ["", "<", "≤", "≤é<a≤<≤"]:
    for form in forms_of(text):
        for start in [*range(-25, 25), -(10**30), 10**30]:
            assert find(form, start) == find(form[start:]), (form, start)

# No call copies or encodes the rest of the text, whichever end its start counts from.
for form in forms_of("≤" * 1_000_000):
    tracemalloc.start()
    for start in [0, 3, -3, -900_000, -(10**9)]:
        assert find(form, start)[0] == 1
    assert tracemalloc.get_traced_memory()[1] < 10_000, type(form)
    tracemalloc.stop()


def walk(text):
    start = calls = 0
    while start < len(text):
        start += find(text, start)[1]
        calls += 1
    assert calls == len(text)


# Ten times the text takes about ten times as long, where copying its rest would take a hundred. This
# counts the processor's time, so other work on the machine has little effect.
def seconds_to_walk(size):
    began = time.process_time()
    walk("≤" * size)
    return time.process_time() - began


assert seconds_to_walk(1_000_000) < 40 * seconds_to_walk(100_000)
