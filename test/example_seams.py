#!/usr/bin/env python3
# Checks every seam of the life-size giraffe, plain and paled, in first coats and first refits.
from common import EXAMPLE, LONGER_FORELEGS, with_pale
from seams import draw_and_check

_, plain = draw_and_check("coat", EXAMPLE)

# Lengthening the forelegs changes just their four pictures.
printed, pictures = draw_and_check("refit", LONGER_FORELEGS, after=[EXAMPLE])
assert printed.startswith("coat b69170, refit 1: 12 kept, 4 to print\n")
for name, svg in pictures.items():
    assert (svg != plain[name]) == name.startswith("fore-"), name

# Patches keep their colors across the seams of a pale belly and inner legs.
paler = with_pale(with_pale(EXAMPLE, "belly", 50), r"\S+-inner", 35)
for folder, after, summary in [
    ("pale", [], "coat b69170: "),
    ("pale-refit", [EXAMPLE], "coat b69170, refit 1: 11 kept, 5 to print\n"),
]:
    printed, pictures = draw_and_check(folder, paler, after)
    assert printed.startswith(summary)
    for name, svg in pictures.items():
        assert (svg != plain[name]) == name.endswith(("belly", "-inner")), f"{folder}: {name}"
