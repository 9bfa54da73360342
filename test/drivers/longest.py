# Reads lines of a longest match's index and an input in hex, and prints each result and length.
import sys

from lookups import *

lookups = [NAMES]
for line in sys.stdin:
    index, digits = line.split(":")
    print(*lookups[int(index)](bytes.fromhex(digits)))
