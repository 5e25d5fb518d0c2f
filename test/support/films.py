"""Reads a finished film back as a viewer would, and holds it against its table.

It shares nothing with the program: viewer.py works out what's painted where, scenes.py measures each
tip against the ruler behind it, and cards.py checks each sentence on the cards in exact fractions.
"""
from fractions import Fraction
from typing import NamedTuple

from .cards import UNREADABLE, check_card, check_credits, deepest_droop, read_card
from .crowns import crown_due, is_too_long, marks_due
from .outliers import check_outliers
from .program import film_of, run
from .scenes import check_hairs, check_ink, check_placard, check_seat, read_ruler
from .viewer import frames, part

TOO_MANY_DIGITS = b"stand-on-end: with this crown, the ruler would need more than 12 digits\n"


class Seen(NamedTuple):
    """What a checked film had in it, so that a script can tell whether its tables tried every case."""
    cards: list  # A Card for each finding.
    outliers: list  # For each child, a list of its Outliers.


def groups_of(rows):
    """Returns each group's readable values, by its name."""
    groups = {}
    for name, cell in rows:
        if cell not in UNREADABLE:
            groups.setdefault(name, []).append(Fraction(cell))
    return groups


def ruler_due(rows, crown_option):
    """Returns the crown, and all that the ruler should mark."""
    values = sum(groups_of(rows).values(), [])
    crown = crown_due(crown_option, values)
    return crown, marks_due(crown, values)


def is_refusal_due(rows, crown_option):
    _, marks = ruler_due(rows, crown_option)
    return any(map(is_too_long, marks))


def check_film_or_refusal(rows, crown_option):
    """The table is refused if its ruler would need too many digits, and otherwise gets a true film."""
    if is_refusal_due(rows, crown_option):
        done = run(rows, crown_option=crown_option)
        assert (done.returncode, done.stdout, done.stderr) == (2, b"", TOO_MANY_DIGITS), (crown_option, rows)
    else:
        check_film(rows, crown_option)


def check_film(rows, crown_option=None):
    """The table gets a film that's true to it. Returns what was Seen there."""
    groups, (crown, marks) = groups_of(rows), ruler_due(rows, crown_option)
    assert not any(map(is_too_long, marks)), "this table should be refused"

    seen, names, scales, waiting_cards = Seen([], []), [], [], []
    _opening, legend, *story, credits = frames(film_of(rows, crown_option=crown_option))
    for frame in story:
        if part(frame, "card"):
            waiting_cards.append(frame)
            continue

        name = part(frame, "placard")[0].tooltip
        names.append(name)
        ruler, crown_label = read_ruler(frame, crown)
        assert [crown + height for height in ruler] == marks, (crown_option, ruler, marks)
        crown_y, crown_name = ruler[0], crown_label if crown else "zero"
        assert f" The crown is {crown_name}. " in read_card(legend)
        scales.append({value: round(y - frame[0].clip.top, 2) for value, y in ruler.items()})

        own = [(line, cell) for line, (group, cell) in enumerate(rows, 2) if group == name and cell not in UNREADABLE]
        check_seat(frame, crown_y)
        check_placard(frame, name, groups[name], crown, crown_label)
        check_hairs(frame, own, ruler, crown)
        check_ink(frame)
        seen.outliers.append(check_outliers(frame, crown_y, crown))
        while waiting_cards:
            seen.cards.append(check_card(waiting_cards.pop(), name, groups, crown_name))

    assert names == list(groups) and not waiting_cards
    assert all(scale == scales[0] for scale in scales), "the heads don't share a scale"
    droops = [card.heading.split()[-1] for card in seen.cards if card.heading.startswith("Oh, what a droop")]
    assert droops == deepest_droop(groups, crown), (droops, groups)
    check_credits(credits, rows, groups)
    return seen
