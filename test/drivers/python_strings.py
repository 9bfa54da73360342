# Prints what the lookup in lookup.py gives for each line of inputs.txt, which is an expression.
import typing

# With only these built-in names, the lookup can't import, or lean on one that a module might reuse.
module = {"__builtins__": {"bytes": None, "int": None}}
exec(open("lookup.py").read(), module)
find = module["find"]

takes = typing.get_type_hints(find, globals())["kw"]
assert takes == str | bytes | bytearray | memoryview, takes

for line in open("inputs.txt"):
    print(find(eval(line)))
