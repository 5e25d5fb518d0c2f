#!/usr/bin/env python3
"""Charts computed tables with and without --decimals, and compares the films."""
import re
from fractions import Fraction

from support.cards import read_card
from support.program import film_of
from support.quotes import NOTE, ROUNDED_SENTENCES, check_rounded_card
from support.tables import made_up_values, seeded
from support.viewer import frames, part

USUAL_FORMS = ["{}"] * 4 + ["{:.1f}", "{:+09.4f}", "{:.3e}", "{:.12E}"]
SMALL_BEFORE_AN_EXPONENT = ["{:.6f}E+00", "{:+.4f}e2", "{:.5f}e-1"]


def computed_table(rng, forms):
    """Makes a table of fractions, which often round alike, onto the crown or from just a half."""
    rows, divisor = [], rng.choice([3, 7, 8, 200, 3000])
    for name in "abcd"[:rng.randint(1, 4)]:
        form = rng.choice(forms)
        rows += [(name, form.format(value / divisor)) for value in made_up_values(rng)]
    return rows


def without_evidence(svg):
    return re.sub(rb'(class="card"><title>[\w ,]* [a-d][!?]).*?\n</g>', rb"\1", svg, flags=re.DOTALL)


def check_decimals(rng, forms):
    """--decimals changes nothing but the evidence on the findings' cards, which stays true.

    Returns the sentences that those cards used.
    """
    rows, decimals = computed_table(rng, forms), rng.choice([0, 0, 1, 1, 2, 3, 9])
    crown_option = rng.choice([None, None, "0.25", "-.0401", "2.9"])
    plain = film_of(rows, crown_option=crown_option)
    short = film_of(rows, crown_option=crown_option, decimals=decimals)
    assert without_evidence(short) == without_evidence(plain), (rows, crown_option, decimals)

    crown, heard = Fraction(crown_option or 0), set()
    cells = {group: [cell for name, cell in rows if name == group] for group, _ in rows}
    for card, in_full in list(zip(frames(short), frames(plain)))[2:-1]:
        if part(card, "card"):
            said = read_card(card)
            own = re.search(r"(\w)[!?]", said)[1]
            others = [list(map(Fraction, cells[name])) for name in cells if name != own]
            heard |= check_rounded_card(said, read_card(in_full), cells[own], others, crown, decimals)
    return heard


def check_every_rounded_sentence():
    untried = {NOTE, *ROUNDED_SENTENCES}
    for forms, tables in (USUAL_FORMS, 300), (SMALL_BEFORE_AN_EXPONENT, 60):
        for rng in seeded(tables):
            untried -= check_decimals(rng, forms)
    assert not untried, f"never tried: {untried}"


check_every_rounded_sentence()
