#!/usr/bin/env python3
"""Holds the choice of cards against a plain model of NOTES.md, at and around each threshold."""
from support.cards import cards_due
from support.films import check_film, groups_of
from support.tables import seeded

SCALE = 48  # Group z makes every table's scale this tall.


def near_thresholds(rng, crown):
    """Makes a table that often lands just on a threshold, or beside it."""
    rows = [("z", value) for value in (-24, 0, 1, 6, 24)]
    for name in "abc"[:rng.randint(1, 3)]:
        low, spread, gap = rng.choice([-16, 0, 0, 8, 12]), rng.randrange(5), rng.choice([0, 3, 4, 6, 8])
        starts = [low] * rng.choice([1, 2, 3, 4, 9]) + [low + gap] * rng.choice([1, 2, 3, 4, 9])
        rows += [(name, start + rng.randint(0, spread)) for start in starts]
    rng.shuffle(rows)
    return [(name, str(value + crown)) for name, value in rows]


def check_choice(rng, crown):
    rows = near_thresholds(rng, crown)
    headings = [card.heading for card in check_film(rows, str(crown) if crown else None).cards]
    assert sorted(headings) == sorted(cards_due(groups_of(rows), SCALE, crown)), (headings, rows)


def check_at_zero():
    for rng in seeded(200):
        check_choice(rng, 0)


def check_at_other_crowns():
    for rng in seeded(100):
        check_choice(rng, rng.choice([-12, -4, 4, 9, 500]))


check_at_zero()
check_at_other_crowns()
