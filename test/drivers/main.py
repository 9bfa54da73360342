# Reads lines of a lookup's index and an input in hex, and prints each lookup's answer.
import sys

from lookups import *

lookups = [NAMES]
for line in sys.stdin:
    index, digits = line.split(":")
    print(lookups[int(index)](bytes.fromhex(digits)))
