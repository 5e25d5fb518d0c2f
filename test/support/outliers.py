"""Holds a scene's strands and halos against the rule for an outlier."""
import math
from typing import NamedTuple

from .scenes import HALO_RADIUS, hairs_of, value_of, wall_of
from .viewer import painted_over, part, stands_out

SCALE_HEIGHT = 530  # From the bunting to the floor, in pixels.


class Outlier(NamedTuple):
    side: int  # It's below the crown (-1), on it (0) or above it (1).
    is_high: bool  # It's above the rest of its group.


def check_strand(paths, other_tips, crown_y):
    """A strand shows beyond its halo. It has a pale edge among longer hair, and that hides no tip."""
    *edges, strand = paths
    line = strand.flattened()
    assert max(math.dist(each, line[-1]) for each in line) > 1.5 * HALO_RADIUS, "a strand is all halo"

    knots = strand.points()
    assert strand.element.get("d").count("Q") * 2 + 1 == len(knots), "a wave isn't a quadratic curve"
    swings = [((bx - ax) * (cy - ay) - (by - ay) * (cx - ax)) / math.hypot(cx - ax, cy - ay)
              for (ax, ay), (bx, by), (cx, cy) in zip(knots[0::2], knots[1::2], knots[2::2])]
    assert len(swings) < 4 or min(swings) < -5 < 5 < max(swings), "a strand has no waves"

    height = line[-1][1] - crown_y
    if any(abs(y - crown_y) > abs(height) and (y - crown_y) * height >= 0 for _, y in other_tips):
        assert [edge.style["stroke"] for edge in edges] == ["#f6ecd2"], "a strand is dark on dark"
    for edge in edges:
        width = edge.stroke_width
        assert width > 2 * strand.stroke_width
        assert all(math.dist(each, tip) > width for tip in other_tips for each in line)
    assert all(math.dist(line[-1], tip) > HALO_RADIUS for tip in other_tips)


def check_outliers(scene, crown_y, crown):
    """Each end of a head has one halo if it's an outlier, whatever is at the other end. Returns the outliers."""
    hairs, halos = hairs_of(scene), part(scene, "halo")
    tips = {tooltip: paths[-1].points()[-1] for tooltip, paths in hairs.items()}
    if len(tips) < 5:
        assert not halos
        return []

    lone = [halo.tooltip for halo in halos]
    assert set(lone) <= tips.keys(), "pointing at a halo doesn't show its reading"
    assert len(set(lone)) == len(lone), "an outlier has two halos"

    # The rule is measured on the picture, where a gap within rounding of the bar may go either way.
    ys, quarter, rounding = sorted(y for _, y in tips.values()), len(tips) // 4, 0.1
    gaps = {ys[0]: ys[1] - ys[0], ys[-1]: ys[-1] - ys[-2]}
    bar = max(2 * (ys[-1 - quarter] - ys[quarter]), SCALE_HEIGHT / 12)
    for each in lone:
        assert gaps.pop(tips[each][1]) > bar - rounding
    assert all(gap < bar + rounding for gap in gaps.values()), "an outlier has no halo"

    ordinary = [each for each in hairs if each not in lone]
    for halo in halos:
        *_, strand = paths = hairs[halo.tooltip]
        check_halo(scene, halo, strand, lone)
        assert all(strand.stroke_width > 2 * hairs[each][-1].stroke_width for each in ordinary)
        check_strand(paths, [tip for each, tip in tips.items() if each != halo.tooltip], crown_y)

    return [Outlier(sign_of(value - crown), value > value_of(ordinary[0])) for value in map(value_of, lone)]


def sign_of(value):
    return (value > 0) - (value < 0)


def check_halo(scene, halo, strand, outliers):
    """A halo is on its strand's tip, and nothing else is painted over it."""
    assert math.dist(halo.anchor(), strand.points()[-1]) < 0.1
    assert halo.fill and halo.fill > 0.9 and stands_out(halo.stroke, wall_of(scene)), "a halo can't be seen"
    assert halo.zoom == 1 and halo.style["pointer-events"] != "none"

    # The strand, and then the dot on its tip, are all that's in front of the halo.
    later = painted_over(scene, halo)
    covering = {mark.tooltip for mark in later} - set(outliers)
    assert not covering, f"{len(covering)} other things are painted over an outlier's halo"
    line, dot = (mark for mark in later if mark.tooltip == halo.tooltip)
    assert line == strand and dot.number("r") * dot.zoom >= 4

    # The other outlier may be painted later, if all of it keeps clear.
    for mark in (mark for mark in later if mark.tooltip != halo.tooltip):
        if {"halo", "tip"} & set(mark.part_of):
            points, radius = [mark.anchor()], HALO_RADIUS
        else:
            points, radius = mark.flattened(), mark.stroke_width / 2
        assert all(math.dist(each, halo.anchor()) > HALO_RADIUS + radius for each in points), \
            "one outlier is painted over the other's halo"
