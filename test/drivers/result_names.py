# Prints what each lookup gives for its listed word.
DECLARATION

GENERATED

print(whole(b"size"), divided(b"size"))
