#!/usr/bin/env python3
"""Measures the tips of standing and drooping hair, to see that they spread where values crowd."""
from support.program import film_of
from support.viewer import scenes_in
from support.widths import tip_spread


def check_bulge(sign, mode):
    """Of values from 10 to 100 that pile up around `mode`, the tips are spread widest there."""
    rows = [("a", sign * value) for value in range(10, 101) for _ in range(max(12 - abs(value - mode), 1))]
    [scene] = scenes_in(film_of(rows))
    for side in -1, 1:
        bands = {middle: tip_spread(scene, range(sign * middle - 5, sign * middle + 6), side)
                 for middle in (25, 55, 85)}
        assert bands.pop(mode) > 2 * max(bands.values()), "the hair doesn't bulge where values crowd"


for sign in -1, 1:
    for mode in 25, 55, 85:
        check_bulge(sign, mode)
