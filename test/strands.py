#!/usr/bin/env python3
"""Reads back films with outliers: high and low, on each side of the crown and on it, and two on a head."""
from support.films import check_film
from support.tables import seeded


def lone_readings(rng):
    """Makes two crowds that each have a lone reading, so that one of those gets no card."""
    rows = []
    for name in "ab":
        middle, size = rng.choice([-80, -25, 0, 25, 80]), rng.choice([4, 30, 210])
        rows += [(name, str(middle + rng.randint(-5, 5))) for _ in range(size)]
        rows.append((name, str(rng.choice([-120, -30, -5, -0.01, 0, 0.01, 5, 30, 120]))))
    rng.shuffle(rows)
    return rows


def lone_at_both_ends(rng):
    """Makes crowds with a reading some way beyond each end, which is often at the crown or near it."""
    rows = []
    for name in "ab":
        middle, size = rng.choice([-80, -25, -12, 0, 12, 25, 80]), rng.choice([3, 4, 30, 61])
        rows += [(name, str(middle + rng.randint(-1, 1))) for _ in range(size)]
        for side in -1, 1:
            far = [middle + side * gap for gap in (5, 12, 20, 60)]
            near_crown = [value for value in (-5, -0.01, 0, 0.01, 5) if (value - middle) * side > 1]
            rows.append((name, str(rng.choice(far + near_crown))))
    rng.shuffle(rows)
    return rows


def check_every_kind_of_outlier():
    tables = [*map(lone_readings, seeded(150)), *map(lone_at_both_ends, seeded(150))]
    heads = [outliers for rows in tables for outliers in check_film(rows).outliers]
    kinds = {outlier for outliers in heads for outlier in outliers}
    assert len(kinds) == 6, f"tried only these outliers: {kinds}"

    # Two outliers may be on any sides of the crown, but can't both be on it.
    pairs = {tuple(sorted(outlier.side for outlier in outliers)) for outliers in heads if len(outliers) == 2}
    assert len(pairs) == 5, f"tried only these pairs of outliers: {pairs}"


def check_outlier_under_a_crowd():
    check_film([("A", "30")] + [("A", str(70 + at % 21)) for at in range(1050)])


check_every_kind_of_outlier()
check_outlier_under_a_crowd()
