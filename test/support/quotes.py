"""Holds the cards of a film with --decimals against its table, in exact fractions."""
import math
import re
from fractions import Fraction
from statistics import median, median_low

from .cards import SENTENCES, count, named

NOTE = " Rounding hides the difference."
QUOTE = r"((?:about )?[-+.\d]\S*)"


def nearest(number):
    return (-1 if number < 0 else 1) * math.floor(abs(number) + Fraction(1, 2))


def rounded(cell, decimals, to_whole=nearest):
    front, exponent = re.fullmatch("([^eE]*)(.*)", cell).groups()
    size = abs(Fraction(front))
    while exponent and 0 < size < 1:  # The decimals are counted from after the first nonzero digit.
        size, decimals = size * 10, decimals + 1
    if len(front.partition(".")[2]) <= decimals:
        return cell
    units = to_whole(Fraction(front) * 10 ** decimals)
    whole, fraction = divmod(abs(units), 10 ** decimals)
    return "-" * (units < 0) + str(whole) + (f".{fraction:0{decimals}}" if decimals else "") + exponent


def quoted(cell, decimals):
    shown = rounded(cell, decimals)
    return shown if Fraction(shown) == Fraction(cell) else f"about {shown}"


def face_value(quote):
    return Fraction(quote.removeprefix("about "))


# What else a card may say, and when it's true. `own` is in order, and `means(quote, value)` says whether
# that's how a cell of that value is quoted.
ROUNDED_SENTENCES = {
    rf"(?:Its only reading|Of its (\S+) readings, the (middle one|lower of the middle two)) is {QUOTE}\. "
    r"That reading beats every other group’s median\.":
        lambda own, others, means, n, which, bar: len(own) == count(n or "1")
        and (which == "lower of the middle two") == (len(own) % 2 == 0)
        and means(bar, median_low(own)) and median_low(own) > max(map(median, others)),
    rf"Its highest reading is {QUOTE}\. That reading beats every other group’s highest\.":
        lambda own, others, means, top: means(top, own[-1]) and own[-1] > max(map(max, others)),
    rf"One lone reading soars to {QUOTE}\. None of its other (\S+) is above (\S+)\.":
        lambda own, _, means, lone, n, bound:
        means(lone, own[-1]) and own[-1] > Fraction(bound) == own[-2] and count(n) == len(own) - 1,
    rf"One lone reading sinks to {QUOTE}\. None of its other (\S+) is below (\S+)\.":
        lambda own, _, means, lone, n, bound:
        means(lone, own[0]) and own[0] < Fraction(bound) == own[1] and count(n) == len(own) - 1,
    rf"One lone reading soars to {QUOTE}\. The highest of its other (\S+) is {QUOTE}\.":
        lambda own, _, means, lone, n, rest:
        means(lone, own[-1]) and means(rest, own[-2]) and own[-1] > own[-2] and count(n) == len(own) - 1,
    rf"One lone reading sinks to {QUOTE}\. The lowest of its other (\S+) is {QUOTE}\.":
        lambda own, _, means, lone, n, rest:
        means(lone, own[0]) and means(rest, own[1]) and own[0] < own[1] and count(n) == len(own) - 1,
    rf"Its lowest (\S+) readings end at {QUOTE}, and its highest (\S+) begin at {QUOTE}\. "
    r"(?:Not one|Only (\S+)) lies? between the two tiers\.":
        lambda own, _, means, lower, low, upper, high, strays:
        means(low, own[count(lower) - 1]) and means(high, own[-count(upper)])
        and sum(own[count(lower) - 1] < value < own[-count(upper)] for value in own)
        == count(strays or "0") == len(own) - count(lower) - count(upper),
    rf"All (\S+) of its readings are equal, at {QUOTE}\.":
        lambda own, _, means, n, value: own == own[:1] * count(n) and means(value, own[0]),
    rf"The lowest of its (\S+) readings is {QUOTE}, and the highest is {QUOTE}\.":
        lambda own, _, means, n, low, high:
        len(own) == count(n) and means(low, own[0]) and means(high, own[-1]) and own[0] < own[-1],
    rf"(?:Its only reading|(\S+) of its (\S+) readings) (?:is|are) below (\S+)(?:, at|\. The lowest is) {QUOTE}\.":
        lambda own, _, means, below, n, crown_name, low:
        droops(own, below, n, crown_name) and means(low, own[0]) and face_value(low) < named(crown_name),
    r"(?:Its only reading|(\S+) of its (\S+) readings) (?:is|are) below (\S+)(?:, but|\. The lowest is) above (\S+)\.":
        lambda own, _, __, below, n, crown_name, bound:
        droops(own, below, n, crown_name) and own[0] > Fraction(bound),
}


def droops(own, below, n, crown_name):
    return (sum(value < named(crown_name) for value in own), len(own)) == (count(below or "1"), count(n or "1"))


def quotes_in(said):
    """Returns the numbers on a card that are neither counts nor the crown."""
    evidence = re.sub(r"readings? (is|are) below \S+", "", re.split("[!?]", said)[1])
    return re.findall(rf" (?:is|are|to|at|from|exactly|above|below) {QUOTE}(?<![.,])", evidence)


def check_rounded_card(said, in_full, cells, others, crown, decimals):
    """`in_full` is what the card says without --decimals, and `cells` are those of its own group.

    Returns the sentences that the card used, with NOTE if it's there.
    """
    def means(quote, value):
        return any(Fraction(cell) == value and quoted(cell, decimals) == quote for cell in cells)

    # It quotes the same readings, each to the nearest, unless a droop would then reach the crown.
    readings = quotes_in(in_full)
    due = [quoted(cell, decimals) for cell in readings]
    if said.startswith("Oh, what a droop") and face_value(due[0]) >= crown:
        due = [rounded(readings[0], decimals, math.floor)]
    assert due and quotes_in(said) == due, (said, in_full)

    shown = [face_value(quoted(cell, decimals)) for cell in sorted(readings, key=Fraction)]
    assert said.endswith(NOTE) == (len(shown) == 2 and shown[0] >= shown[1]), said

    own, evidence = sorted(map(Fraction, cells)), re.split("[!?] ", said.removesuffix(NOTE))[1]
    for sentences, facts in (SENTENCES, (own, others)), (ROUNDED_SENTENCES, (own, others, means)):
        for pattern, is_true in sentences.items():
            if match := re.fullmatch(pattern, evidence):
                assert is_true(*facts, *match.groups()), (said, cells, others)
                return {pattern, NOTE} if said.endswith(NOTE) else {pattern}
    raise AssertionError(f"a card says something unknown: {said}")
