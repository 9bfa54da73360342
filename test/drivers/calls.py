# Prints what the lookup in lookup.py gives for each line of inputs.txt, which is an expression.
from lookup import find

for line in open("inputs.txt"):
    print(find(eval(line)))
