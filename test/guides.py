#!/usr/bin/env python3
# Checks where the built program, $PROGRAM, puts guides: on a dart, on two slits and on the example.
import re

from common import EXAMPLE, ROUNDING, draw

GUIDES = re.compile(r'<path id="guides" fill="#202020" d="([^"]+)"/>\n')


def expect_guides(svg, sides):
    """Each side is two points, and how far its guide runs from the first. No others have one."""
    [path] = GUIDES.findall(svg)
    points = {complex(*map(float, word.split(","))) for word in re.findall("[^MZ ]+", path)}
    stray = set(points)
    for start, end, length in sides:
        direction = (end - start) / abs(end - start)
        located = {point: (point - start) / direction for point in points}
        touching = sorted(each.real for each in located.values() if abs(each.imag) < ROUNDING)
        assert abs(touching[0]) < ROUNDING, f"the guide starts {touching[0]} mm from {start}"
        assert abs(touching[-1] - length) < 0.02, f"the guide runs {touching[-1]} mm from {start}"
        assert all(b - a <= 3 for a, b in zip(touching, touching[1:]))
        for point, each in located.items():
            if -0.02 < each.real < length + 0.02 and abs(each.imag) < 0.5 + ROUNDING:
                stray.discard(point)

    assert not stray, f"there's a guide at {stray}"


printed, pictures = draw("dart", """
panel flank patches 70
edge top 0,0 400,0 400,400 212,400
edge in 212,400 200,120
edge out 200,120 188,400
edge rest 188,400 0,400 0,0
seam dart flank.in flank.out
""")
assert printed.splitlines() == [
    "coat 0d40cb: 37 patches",
    "flank.svg: 37 patches",
    "seam dart: flank.in at 212,400 meets flank.out at 188,400",
]
expect_guides(pictures["flank"], [(200 + 120j, x + 400j, 279.23) for x in (188, 212)])

printed, pictures = draw("slits", """
allowance 10
panel hood patches 70
edge rim 0,0 400,0 400,300 271,300 271,100 250,100 250,300 119,300 119,100 100,100 100,300 0,300 0,0
panel other mirrors hood
""")
assert printed == "coat 4e46cb: 63 patches\nhood.svg: 31 patches\nother.svg: 32 patches\n"
expect_guides(pictures["hood"], [(x + 100j, x + 300j, 200) for x in (100, 119)])
expect_guides(pictures["other"], [(x + 100j, x + 300j, 200) for x in (-100, -119)])

printed, pictures = draw("giraffe", EXAMPLE)
assert printed.startswith("coat b69170: ")
for name, sign in ("body-left", 1), ("body-right", -1):
    tip = sign * 2300 + 2720j
    expect_guides(pictures[name], [(tip, sign * x + 3070j, 102.86) for x in (2250, 2350)])

assert [name for name, svg in pictures.items() if GUIDES.search(svg)] == ["body-left", "body-right"]
