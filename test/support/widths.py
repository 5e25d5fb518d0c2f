"""Measures how wide a hairdo is, either between its tips or across the hair that's painted."""
import math
from fractions import Fraction

from .scenes import ROUNDING, hairs_of, read_ruler, true_y, value_of
from .viewer import part

HEAD_RADIUS = 48
HAIRLINE = 25  # How far the brows are below the crown.


def middle_x(scene):
    [head] = part(scene, "head", "circle")
    return head.anchor()[0]


def tip_spread(scene, values, side):
    """Returns how far apart those values' tips are, on the head's left (-1) or its right (1)."""
    middle = middle_x(scene)
    xs = [dot.anchor()[0] - middle for dot in part(scene, "tip") if value_of(dot.tooltip) in values]
    return max(x for x in xs if x * side > 0) - min(x for x in xs if x * side > 0)


class PaintedHair:
    """The hair that's painted in a scene, from root to tip. x is measured from the middle of the head."""

    def __init__(self, scene, crown=0):
        middle = middle_x(scene)
        self.ruler, self.crown = read_ruler(scene, crown)[0], crown
        self.pieces = []  # Each is a short, straight run of a hair: its top, its bottom and its width.
        for *_, hair in hairs_of(scene).values():
            points, width = [(y, x - middle) for x, y in hair.flattened(steps=12)], hair.stroke_width
            self.pieces += [(*min(ends), *max(ends), width) for ends in zip(points, points[1:])]

    def thicknesses(self, value):
        """Returns how thick the hair is at that value: in one bunch above the crown, or two below it."""
        y = true_y(self.ruler, Fraction(value) - self.crown)
        edges = [ax + (bx - ax) * (y - ay) / (by - ay) + side * width / 2 for ay, ax, by, bx, width in self.pieces
                 if ay - ROUNDING <= y <= by + ROUNDING and ay < by for side in (-1, 1)]
        bunches = [[x for x in edges if x * side > 0] for side in (-1, 1)] if value < self.crown else [edges]
        return [max(bunch, default=0) - min(bunch, default=0) for bunch in bunches]

    def is_clear_of_face(self):
        """From the brows to the chin, no hair is in front of the head."""
        middle = self.ruler[0] + HEAD_RADIUS
        return all(math.hypot(x, y - middle) > HEAD_RADIUS or y < self.ruler[0] + HAIRLINE
                   for y, x, *_ in self.pieces)
