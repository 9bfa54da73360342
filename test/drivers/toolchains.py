# Prints the names that `from lookups import *` brings in, for shared/toolchains.stet.
import lookups

for name in vars(lookups):
    if not name.startswith("_"):
        print(name)
