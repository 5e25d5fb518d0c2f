#!/usr/bin/env python3
"""Measures the hair that's painted, and not just its tips, to see that a divided group shows both tiers."""
from fractions import Fraction

from scenes import Hairdo
from viewer import film_of, frames, part


def hairdo_of(cells, crown=0):
    svg = film_of([("A", cell) for cell in cells], crown=str(crown))
    assert b"In two minds, are we, A?" in svg
    [scene] = [frame for frame in frames(svg) if part(frame, "child")]
    return Hairdo(scene, crown)


def check_waist(hairdo, tiers, waist):
    """Each bunch is at least one and a half times as thick at each tier as at the waist."""
    for tier in tiers:
        for at_tier, at_waist in zip(hairdo.thicknesses(tier), hairdo.thicknesses(waist)):
            assert at_tier >= 1.5 * at_waist, f"{at_tier:.0f} thick at {tier}, and {at_waist:.0f} at {waist}"


def lopsided(size, crown):
    """Puts a fifth of the readings from 25 to 35 below the crown, and the rest from 60 to 70 below."""
    return [f"{crown - (25 if at < size // 5 else 60) - at % 101 / 10:.1f}" for at in range(size)]


check_waist(hairdo_of(lopsided(5000, 0)), [-30, -65], -47.5)
check_waist(hairdo_of(lopsided(1000, 500), 500), [470, 435], 452.5)
