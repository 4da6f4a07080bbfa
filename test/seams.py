# Runs the built program, $PROGRAM, and checks the saved pictures against the pattern file. It reads
# both for itself, and shares no code with the program.
import math
import os
import re
import subprocess
from pathlib import Path
from xml.etree import ElementTree

example = Path(__file__).resolve().parent.parent / "examples" / "giraffe.txt"

# Pictures round each coordinate to 0.01 mm.
ROUNDING = 0.008


def to_point(word):
    return complex(*map(float, word.split(",")))


def read_pattern(path):
    """Returns each panel's edges by name, running clockwise, and the seams."""
    panels, seams = {}, []
    for line in path.read_text().splitlines():
        match line.split("#")[0].split():
            case ["panel", name, "mirrors", original, *_]:
                flip = lambda points: [-point.conjugate() for point in points]
                panels[name] = {edge: flip(points) for edge, points in panels[original].items()}
            case ["panel", name, *_]:
                edges = panels[name] = {}
            case ["edge", name, *points]:
                edges[name] = [to_point(word) for word in points]
            case ["seam", name, first, second, *_]:
                seams.append((name, first.split("."), second.split(".")))

    for edges in panels.values():
        sides = [side for points in edges.values() for side in zip(points, points[1:])]
        if sum((a.conjugate() * b).imag for a, b in sides) < 0:
            for points in edges.values():
                points.reverse()

    return panels, seams


def read_patches(path):
    """Returns each patch's color and the points of its border, by its id."""
    patches = {}
    for element in ElementTree.parse(path).iter():
        if element.get("id", "").startswith("patch-"):
            words = element.get("d").replace("M", " ").replace("Z", " ").split()
            patches[element.get("id")] = (element.get("fill"), [to_point(word) for word in words])

    return patches


def length(edge):
    return sum(abs(b - a) for a, b in zip(edge, edge[1:]))


def fraction_along(edge, point):
    """How far along the edge the point is, from 0 to 1, or None if it's not on the edge."""
    done = 0
    for a, b in zip(edge, edge[1:]):
        along = min(max(((point - a) / (b - a)).real, 0), 1)
        if abs(a + (b - a) * along - point) <= ROUNDING:
            return (done + along * abs(b - a)) / length(edge)
        done += abs(b - a)


def point_along(edge, fraction):
    left = fraction * length(edge)
    for a, b in zip(edge, edge[1:]):
        if left <= abs(b - a):
            return a + (b - a) * left / abs(b - a)
        left -= abs(b - a)

    return edge[-1]


def check_side(seam, edge, patches, facing_edge, facing_patches):
    """Wherever a patch touches this edge, it has to be at the same place on the facing edge."""
    crossing = set()
    for name, (color, points) in patches.items():
        for point in points:
            fraction = fraction_along(edge, point)
            if fraction is None:
                continue

            facing_color, facing_points = facing_patches.get(name, (None, []))
            expected = point_along(facing_edge, 1 - fraction)
            miss = min((abs(each - expected) for each in facing_points), default=math.inf)
            assert facing_color == color, f"seam {seam}: {name} is {color} and {facing_color}"
            assert miss < 4 * ROUNDING, f"seam {seam}: {name} breaks by {miss} mm at {point}"
            crossing.add(name)

    assert crossing, f"seam {seam}: no patch crosses it"


def check_coat(pattern, folder, *options):
    """Draws a coat and checks all of its seams. Returns the lines that were printed."""
    printed = subprocess.check_output([os.environ["PROGRAM"], pattern, folder, *options], text=True)
    panels, seams = read_pattern(pattern)
    assert sorted(os.listdir(folder)) == sorted(f"{name}.svg" for name in panels)

    patches = {name: read_patches(f"{folder}/{name}.svg") for name in panels}
    for seam, *sides in seams:
        first, second = [(panels[panel][edge], patches[panel]) for panel, edge in sides]
        check_side(seam, *first, *second)
        check_side(seam, *second, *first)

    return printed.splitlines()


def with_pale(text, name, pale):
    return re.sub(rf"^panel {name} .*", rf"\g<0> pale {pale}", text, flags=re.MULTILINE)
