# Runs each lookup in named/, whose only word is U+00E9, in a module that hides every built-in.
import builtins
import pathlib
import sys


class Token(str):
    pass


def hidden(*arguments):
    sys.exit("the lookup called a function of its module")


def is_refused(find, view):
    try:
        find(view)
    except TypeError as error:
        return "view" in str(error)
    return False


def forms_of(text):
    data = text.encode()
    spaced = memoryview(bytes(part for byte in data for part in [byte, 0]))
    views = [memoryview(data), memoryview(data).cast("c"), spaced.cast("b")[::2]]
    return [text, Token(text), data, bytearray(data), *views]


is_longest = IS_LONGEST
paths = list(pathlib.Path("named").iterdir())
assert len(paths) > 100
for path in paths:
    module = dict.fromkeys(dir(builtins), hidden)
    exec(path.read_text(), module)
    find = module[path.name]

    for form in forms_of("é"):
        assert find(form) == ((1, len(form)) if is_longest else 1), path
    for form in forms_of("aé"):
        assert find(form) == ((0, 0) if is_longest else 0), path
        if is_longest:
            assert find(form, 1) == find(form, 1 - len(form)) == (1, len(form) - 1), path
            assert find(form, -99) == (0, 0), path
    assert is_refused(find, memoryview(b"ab").cast("H")), path
