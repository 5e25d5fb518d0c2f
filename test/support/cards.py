"""Holds a film's cards against its table, in exact fractions."""
import re
from fractions import Fraction
from typing import NamedTuple

from .viewer import painted_over, part, read

# Cells that make a row unreadable, under what the credits say of them.
FLAWS = {
    "with no value": [""],
    "with no number to be read": ["n/a", "NaN", "inf", "1,5", "12 volts"],
}
UNREADABLE = [cell for cells in FLAWS.values() for cell in cells]


def count(text):
    return int(text.replace(",", ""))


def named(crown_name):
    return 0 if crown_name == "zero" else Fraction(crown_name.replace(",", ""))


def counted(size, noun):
    return f"{size:,} {noun}{'' if size == 1 else 's'}"


def read_card(card):
    """Returns what a card says, having checked that it's lettered in front, from the top down."""
    lines = part(card, "card", "text")
    assert all(mark.tag == "text" or "flourish" in mark.part_of for mark in painted_over(card, lines[0]))
    assert all(above.anchor()[1] + 10 < below.anchor()[1] for above, below in zip(lines, lines[1:]))
    return " ".join(read(lines, part(card, "card", "rect")[0].fill))


# Each sentence that a card may say, and when it's true of a group's values and the other groups'.
def most_reach(values, bar):
    return 2 * sum(value >= Fraction(bar) for value in values) > len(values)


def stands_alone(own, sign, lone, others, nearest):
    *rest, extreme = sorted(sign * value for value in own)
    return (extreme == sign * Fraction(lone) and len(rest) == count(others)
            and max(rest) == sign * Fraction(nearest) < extreme)


def is_divided(own, lower, low, upper, high, strays):
    low, high = Fraction(low), Fraction(high)
    return (low < high and sum(value <= low for value in own) == count(lower)
            and sum(value >= high for value in own) == count(upper)
            and sum(low < value < high for value in own) == count(strays or "0"))


SENTENCES = {
    r"Most of its (\S+) readings are (\S+) or more\. No other group can say the same\.":
        lambda own, others, n, bar: len(own) == count(n) and most_reach(own, bar)
        and not any(most_reach(other, bar) for other in others),
    r"Its only reading is (\S+)\. No other group has most of its readings that high\.":
        lambda own, others, bar: own == [Fraction(bar)]
        and not any(most_reach(other, bar) for other in others),
    r"Its highest reading is (\S+)\. No other group gets that high\.":
        lambda own, others, top: max(own) == Fraction(top) > max(map(max, others)),
    r"One lone reading soars to (\S+)\. None of its other (\S+) is above (\S+)\.":
        lambda own, _, *said: stands_alone(own, 1, *said),
    r"One lone reading sinks to (\S+)\. None of its other (\S+) is below (\S+)\.":
        lambda own, _, *said: stands_alone(own, -1, *said),
    r"(\S+) of its readings are (\S+) or less, and (\S+) are (\S+) or more\. "
    r"(?:Not one|Only (\S+)) lies? between\.":
        lambda own, _, *said: is_divided(own, *said),
    r"All (\S+) of its readings are exactly (\S+)\.":
        lambda own, _, n, value: own == [Fraction(value)] * count(n),
    r"All (\S+) of its readings lie from (\S+) to (\S+)\.":
        lambda own, _, n, low, high:
        (len(own), min(own), max(own)) == (count(n), Fraction(low), Fraction(high)),
    r"(\S+) of its (\S+) readings (?:is|are) below (\S+)\. The lowest is (\S+)\.":
        lambda own, _, below, n, crown_name, low:
        (sum(value < named(crown_name) for value in own), len(own), min(own))
        == (count(below), count(n), Fraction(low)),
    r"Its only reading is below (\S+), at (\S+)\.":
        lambda own, _, crown_name, value: own == [Fraction(value)] and own[0] < named(crown_name),
}


class Card(NamedTuple):
    heading: str  # As in "And then came a".
    sentence: str  # Which of SENTENCES follows that.


def check_card(card, name, groups, crown_name):
    """A finding's card names that child, and is true of it. Returns what kind of card it is."""
    own, others = groups[name], [values for other, values in groups.items() if other != name]
    said = read_card(card)
    assert not said.startswith("Oh, what a droop") or re.search(rf" below {re.escape(crown_name)}[.,] ", said)
    for pattern, is_true in SENTENCES.items():
        if match := re.fullmatch(r".* (\S+)[!?] " + pattern, said):
            assert match[1] == name and is_true(own, others, *match.groups()[1:]), (said, groups)
            return Card(re.split("[!?]", said)[0], pattern)
    raise AssertionError(f"a card says something unknown: {said}")


def deepest_droop(groups, crown):
    """Returns a list of the one name that's due the droop card, or an empty list."""
    def share(name, is_counted):
        return Fraction(sum(map(is_counted, groups[name])), len(groups[name]))

    def depth(name):
        return next(bar for bar in sorted(set(groups[name])) if share(name, lambda value: value <= bar) >= 0.25)

    below = {name: share(name, lambda value: value < crown) for name in groups}
    drooping = [name for name in groups if below[name] >= 0.25]
    return sorted(drooping, key=lambda name: (depth(name), -below[name]))[:1]


def interquartile(values):
    return values[-1 - len(values) // 4] - values[len(values) // 4]


def steps(values):
    return [high - low for low, high in zip(values, values[1:])]


def cards_due(groups, scale, crown):
    """Returns how each finding's card should begin, by NOTES.md. `scale` is the height of the scale.

    It's for groups of under twenty, which have no strays between tiers, and for short numbers.
    """
    groups = {name: sorted(values) for name, values in groups.items()}

    # Each of these lists a group's score for a kind of finding, if it has one.
    def towering(own, others):
        leads = [own[(len(own) - 1) // 2] - other[len(other) // 2] for other in others]
        return [0] if leads and min(leads) > interquartile(own) / 4 else []

    def record(own, others):
        return [0] if others and max(own) > max(map(max, others)) else []

    def outlier(own, _):
        gap = max(steps(own)[0], steps(own)[-1]) if len(own) >= 5 else 0
        return [gap] if gap > 2 * interquartile(own) and gap >= scale / 12 else []

    def tiers(own, _):
        return [gap for at, gap in enumerate(steps(own), 1) if gap >= scale / 12 and all(
            len(tier) >= max(3, len(own) // 5) and gap >= max(1.5 * interquartile(tier), 2 * max(steps(tier)))
            for tier in (own[:at], own[at:]))]

    def flat_top(own, _):
        spread = own[-1] - own[0]
        is_close = not any(own) or spread < min(map(abs, own)) / 4
        return [-spread] if len(own) >= 5 and spread <= scale / 16 and is_close else []

    def award(lead_in, judge):
        scores = {name: score for name, own in groups.items()
                  for score in judge(own, [groups[other] for other in groups if other != name])}
        return [f"{lead_in} {max(scores, key=scores.get)}"] if scores else []

    due = (award("And then came", towering) + award("Good heavens,", outlier)
           + award("In two minds, are we,", tiers) + award("Not a hair out of place,", flat_top)
           + [f"Oh, what a droop, {name}" for name in deepest_droop(groups, crown)])
    return due or award("Hats off to", record)


def check_credits(card, rows, groups):
    hairs = sum(map(len, groups.values()))
    due = [f"The End {counted(len(rows), 'row')} auditioned.",
           f"Starring {counted(hairs, 'hair')} on {counted(len(groups), 'head')}.",
           f"Left on the cutting-room floor, {counted(len(rows) - hairs, 'unreadable row')}:"
           if hairs < len(rows) else "No row was unreadable."]
    for flaw, cells in FLAWS.items():
        if lines := [str(line) for line, (_, cell) in enumerate(rows, 2) if cell in cells]:
            first_few = ", ".join(lines if len(lines) <= 3 else lines[:3] + ["…"])
            due.append(f"{len(lines):,} {flaw} ({'line' if len(lines) == 1 else 'lines'} {first_few})")
    assert read_card(card) == " ".join(due), (read_card(card), due)
