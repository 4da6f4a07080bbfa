#!/usr/bin/env python3
# Draws and refits the life-size giraffe, and checks its seams.
import hashlib
import os
import re
import sys
from pathlib import Path

from seams import check_coat, example, with_pale

check_coat(Path(sys.argv[1]) if sys.argv[1:] else example, "coat")
if sys.argv[1:]:
    sys.exit()

# Lengthening the forelegs changes just their four pictures.
longer = Path("longer.txt")
longer.write_text(re.sub(r"(1\d\d0),4800", r"\1,4950", example.read_text()))
printed = check_coat(longer, "refit", "--after", example)
assert printed[0] == "coat b69170, refit 1: 12 kept, 4 to print"
for name in os.listdir("refit"):
    is_same = Path("refit", name).read_bytes() == Path("coat", name).read_bytes()
    assert is_same != name.startswith("fore-"), name

# If this fails, a refit's panel printed now may not match those that a workshop already has.
pictures = b"".join(path.read_bytes() for path in sorted(Path("refit").iterdir()))
assert hashlib.sha256(pictures).hexdigest().startswith("5800b2f4d1347dee")

# Patches keep their colors across the seams of a pale belly and inner legs.
paler = Path("paler.txt")
paler.write_text(with_pale(with_pale(example.read_text(), "belly", 50), r"\S+-inner", 35))
assert check_coat(paler, "pale")[0].startswith("coat b69170: ")
printed = check_coat(paler, "pale-refit", "--after", example)
assert printed[0] == "coat b69170, refit 1: 11 kept, 5 to print"
for path in [*Path("pale").iterdir(), *Path("pale-refit").iterdir()]:
    is_same = path.read_bytes() == Path("coat", path.name).read_bytes()
    assert is_same != path.stem.endswith(("belly", "-inner")), path
