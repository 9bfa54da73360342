# Checks what each longest match gives, and which results it evaluates.
notes = []


def note(number):
    notes.append(number)
    return number


kw_start = kw_result = start = 2
str = tuple = isinstance = max = 1

GENERATED

for word, number in [("<<=x", 3), ("<<x", 2), ("x", 0)]:
    notes.clear()
    assert noted(word)[0] == number and notes == [number]

assert pair("<<x") == bare("<<x") == ((2, 20), 2)
assert chosen("<<x") == ("even", 2) and chosen("<") == ("odd", 1)
assert named("<<=") == (10, 3)
