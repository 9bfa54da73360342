# Reads lines of a longest match's index and an input in hex, and prints each result and length. The
# input is passed in every type that can hold it, both alone and after other text, and if the answers
# differ, all of those are printed.
import sys

from lookups import *


class Token(str):
    pass


def answers_of(find, form, before):
    answers = {find(form), find(before + form, len(before))}
    return answers | {find(before + form, -len(form))} if form else answers


def all_answers(find, data):
    answers = answers_of(find, data, b"\xc3a") | {find(bytearray(data))}
    answers |= {find(memoryview(data).cast(code)) for code in "Bbc"}
    try:
        text = data.decode("utf-8", "surrogatepass")
    except UnicodeDecodeError:
        return answers  # No str has these bytes.

    # A str's length has to be the fewest characters that hold the bytes that matched.
    result, length = find(data)
    characters = 0
    while len(text[:characters].encode("utf-8", "surrogatepass")) < length:
        characters += 1
    of_text = answers_of(find, text, "\u2264a") | {find(Token(text))}
    return answers if of_text == {(result, characters)} else [*answers, *of_text]


lookups = [NAMES]
for line in sys.stdin:
    index, digits = line.split(":")
    print(*(part for answer in all_answers(lookups[int(index)], bytes.fromhex(digits)) for part in answer))
