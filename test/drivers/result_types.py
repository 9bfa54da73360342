# Prints what each lookup gives for a listed word, and then for another.
def pair_of(first, second):
    return (first, second)

GENERATED

# Python doesn't enforce a function's type, so this does.
for name, function in list(globals().items()):
    if hasattr(function, "__annotations__") and "return" in function.__annotations__:
        assert type(function(b"yes")) is function.__annotations__["return"], name

for word in [b"yes", b"yet"]:
    print(whole(word), f"{fraction(word):.17f}", text(word), *pair(word))
