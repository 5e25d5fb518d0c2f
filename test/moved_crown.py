#!/usr/bin/env python3
"""Reads back films that were made with --crown."""
from fractions import Fraction

from support.cards import UNREADABLE
from support.films import check_film, check_film_or_refusal, is_refusal_due
from support.program import film_of
from support.scenes import read_ruler
from support.tables import close_droops, made_up_table, made_up_values, seeded
from support.viewer import frames, part, scenes_in


def check_made_up_crowns():
    """A crown is often one of the table's own cells, so that readings are on it or only just beside it."""
    outcomes = set()
    for rng in seeded(300):
        rows = rng.choice([made_up_table, made_up_table, close_droops])(rng)
        cell = rng.choice([cell for _, cell in rows if cell not in UNREADABLE])
        crown_option = rng.choice(["auto", "auto", cell, cell, "-2", "20.5", "-37.25", "1e-400", "5e401", "7e20"])
        check_film_or_refusal(rows, crown_option)
        outcomes.add((crown_option == "auto", is_refusal_due(rows, crown_option)))
    assert len(outcomes) == 4, "each kind of crown should be both drawn and refused"


def check_crown_with_no_rows():
    check_film([], "500")


def tips_of(rows, crown, exponent):
    """Returns each tip's line and its place in its frame. The values and the crown all get that exponent."""
    svg = film_of([(name, f"{value}e{exponent}") for name, value in rows], crown_option=f"{crown}e{exponent}")
    return [(dot.tooltip.split(":")[0], round(x - dot.clip.left, 2), round(y - dot.clip.top, 2))
            for frame in frames(svg) for dot in part(frame, "tip") for x, y in [dot.anchor()]]


def check_shifts():
    """Adding one amount to every value and to the crown moves no tip, up or sideways."""
    for rng in seeded(30):
        rows = [(name, value) for name in "ab" for value in made_up_values(rng)]
        crown, amount, exponent = rng.choice([0, 20, -45]), rng.choice([-20, 7, 10 ** 9]), rng.choice([0, -3, 400])
        shifted = [(name, value + amount) for name, value in rows]
        assert tips_of(rows, crown, exponent) == tips_of(shifted, crown + amount, exponent)


def check_clock():
    """A tip is true though its value differs from the crown only in the tenth digit."""
    rows = [("A", "10000000.00125"), ("A", "10000000.0031"), ("B", "9999999.9984")]
    scene = scenes_in(film_of(rows, crown_option="1e7"))[0]
    ruler, _ = read_ruler(scene, 10 ** 7)
    low, high = ruler[Fraction("0.001")], ruler[Fraction("0.002")]
    [dot] = [dot for dot in part(scene, "tip") if dot.tooltip.startswith("line 2:")]
    assert abs((dot.anchor()[1] - low) / (high - low) - 0.25) < 0.001


check_made_up_crowns()
check_crown_with_no_rows()
check_shifts()
check_clock()
