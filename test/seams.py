# Checks that saved pictures meet along their pattern's seams. It reads both for itself, and shares
# no code with the program.
#
# It compares vertices: each one that a patch has on a sewn edge needs a twin on the facing edge.
# That holds for the example, but on other patterns it can raise a false alarm where:
# - a border passes within ROUNDING of a seam without crossing it
# - a refit's new panel has finer stitches than the kept one, and so more vertices on the seam
# - a seam lies wholly in a channel, so that no patch crosses it
# - patches miss by no more than NOTES.md allows in a refit, as when two kept panels slip by 0.5 mm
import math
from xml.etree import ElementTree

from common import ROUNDING, draw


def to_point(word):
    return complex(*map(float, word.split(",")))


def read_pattern(text):
    """Returns each panel's edges by name, running clockwise, and the seams."""
    panels, seams = {}, []
    for line in text.splitlines():
        match line.split("#")[0].split():
            case ["panel", name, "mirrors", original, *_]:
                flip = lambda points: [-point.conjugate() for point in points]
                panels[name] = {edge: flip(points) for edge, points in panels[original].items()}
            case ["panel", name, *_]:
                edges = panels[name] = {}
            case ["edge", name, *points]:
                edges[name] = [to_point(word) for word in points]
            case ["seam", name, first, second, *_]:
                seams.append((name, first.split("."), second.split(".")))

    for edges in panels.values():
        sides = [side for points in edges.values() for side in zip(points, points[1:])]
        if sum((a.conjugate() * b).imag for a, b in sides) < 0:
            for points in edges.values():
                points.reverse()

    return panels, seams


def read_patches(svg):
    """Returns each patch's color and the points of its border, by its id."""
    patches = {}
    for element in ElementTree.fromstring(svg).iter():
        if element.get("id", "").startswith("patch-"):
            words = element.get("d").replace("M", " ").replace("Z", " ").split()
            patches[element.get("id")] = (element.get("fill"), [to_point(word) for word in words])

    return patches


def length(edge):
    return sum(abs(b - a) for a, b in zip(edge, edge[1:]))


def fraction_along(edge, point):
    """How far along the edge the point is, from 0 to 1, or None if it's not on the edge."""
    done = 0
    for a, b in zip(edge, edge[1:]):
        along = min(max(((point - a) / (b - a)).real, 0), 1)
        if abs(a + (b - a) * along - point) <= ROUNDING:
            return (done + along * abs(b - a)) / length(edge)
        done += abs(b - a)


def point_along(edge, fraction):
    left = fraction * length(edge)
    for a, b in zip(edge, edge[1:]):
        if left <= abs(b - a):
            return a + (b - a) * left / abs(b - a)
        left -= abs(b - a)

    return edge[-1]


def check_side(seam, edge, patches, facing_edge, facing_patches):
    """Wherever a patch touches this edge, it has to be at the same place on the facing edge."""
    crossing = set()
    for name, (color, points) in patches.items():
        for point in points:
            fraction = fraction_along(edge, point)
            if fraction is None:
                continue

            facing_color, facing_points = facing_patches.get(name, (None, []))
            expected = point_along(facing_edge, 1 - fraction)
            miss = min((abs(each - expected) for each in facing_points), default=math.inf)
            assert facing_color == color, f"seam {seam}: {name} is {color} and {facing_color}"
            assert miss < 4 * ROUNDING, f"seam {seam}: {name} breaks by {miss} mm at {point}"
            crossing.add(name)

    assert crossing, f"seam {seam}: no patch crosses it"


def draw_and_check(folder, pattern, after=()):
    """Does as `draw` does, and checks all of the pattern's seams."""
    printed, pictures = draw(folder, pattern, after)
    panels, seams = read_pattern(pattern)
    assert pictures.keys() == panels.keys()

    patches = {name: read_patches(svg) for name, svg in pictures.items()}
    for seam, *sides in seams:
        first, second = [(panels[panel][edge], patches[panel]) for panel, edge in sides]
        check_side(seam, *first, *second)
        check_side(seam, *second, *first)

    return printed, pictures
