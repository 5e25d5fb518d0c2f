#!/usr/bin/env python3
"""Reads finished films back as a viewer would, and holds them against their tables.

It shares nothing with the program: viewer.py works out what's painted where, scenes.py measures each
tip against the ruler behind it, and cards.py checks each sentence on the cards in exact fractions.
"""
import random
import re
from fractions import Fraction

from support.cards import FLAWS, SENTENCES, cards_due, check_card, check_credits, deepest_droop, heard, read_card
from support.crowns import crown_due, is_too_long, marks_due
from support.program import film_of, run
from support.quotes import NOTE, ROUNDED_SENTENCES, check_rounded_card, heard_rounded
from support.scenes import (check_hairs, check_ink, check_outliers, check_placard, check_seat, outliers_seen,
                            pairs_seen, read_ruler)
from support.viewer import frames, part
from support.widths import tip_spread

UNREADABLE = [cell for cells in FLAWS.values() for cell in cells]
HOSTILE_NAMES = ["</title><script>alert(1)</script>", '"&]]><!--', "\x00\x1b\uffff", "a\nb", "長" * 999,
                 '" onload="alert(1)', '</text><use href="#halo"/><text>', "&lt;b&gt;&#0;", "<?xml?>"]
TOO_MANY_DIGITS = b"stand-on-end: with this crown, the ruler would need more than 12 digits\n"


def shoot(rows, **options):
    return frames(film_of(rows, **options))


def check_refused(rows, option):
    done = run(rows, crown_option=option)
    assert (done.returncode, done.stdout, done.stderr) == (2, b"", TOO_MANY_DIGITS), (done.stderr, option, rows)


def check(rows, option=None):
    """Checks the film of those rows and that --crown, and returns its groups and how each finding's card begins."""
    readable = {}
    for line, (name, cell) in enumerate(rows, 2):
        if cell not in UNREADABLE:
            readable.setdefault(name, []).append((line, cell))
    groups = {name: [Fraction(cell) for _, cell in own] for name, own in readable.items()}

    values = sum(groups.values(), [])
    crown = crown_due(option, values)
    marks = marks_due(crown, values)
    if any(map(is_too_long, marks)):
        return check_refused(rows, option)

    names, cards, headings, scales = [], [], [], []
    _opening, legend, *story, credits = shoot(rows, crown_option=option)
    for frame in story:
        if part(frame, "card"):
            cards.append(frame)
            continue

        names.append(part(frame, "placard")[0].tooltip)
        ruler, crown_label = read_ruler(frame, crown)
        assert [crown + height for height in ruler] == marks, (option, ruler, marks)
        crown_name = crown_label if crown else "zero"
        assert f" The crown is {crown_name}. " in read_card(legend)
        scales.append({value: round(y - frame[0].clip.top, 2) for value, y in ruler.items()})
        check_seat(frame, ruler[0])
        check_placard(frame, names[-1], groups[names[-1]], crown, crown_label)
        check_hairs(frame, readable[names[-1]], ruler, crown)
        check_ink(frame)
        check_outliers(frame, ruler[0], crown)
        while cards:
            headings.append(re.split("[!?]", check_card(cards.pop(), names[-1], groups, crown_name))[0])
    assert names == list(groups) and not cards
    assert all(scale == scales[0] for scale in scales), "the heads don't share a scale"
    droops = [heading.split()[-1] for heading in headings if heading.startswith("Oh, what a droop")]
    assert droops == deepest_droop(groups, crown), (droops, groups)
    check_credits(credits, rows, groups)
    return groups, headings


def check_choice_of_cards(rng, crown=0):
    """Makes a table that often lands just on a threshold, or beside it. It gets the cards it's due."""
    rows = [("z", "-24"), ("z", "0"), ("z", "1"), ("z", "6"), ("z", "24")]  # The scale is 48 tall.
    for name in "abc"[:rng.randint(1, 3)]:
        low, spread, gap = rng.choice([-16, 0, 0, 8, 12]), rng.randrange(5), rng.choice([0, 3, 4, 6, 8])
        starts = [low] * rng.choice([1, 2, 3, 4, 9]) + [low + gap] * rng.choice([1, 2, 3, 4, 9])
        rows += [(name, str(start + rng.randint(0, spread))) for start in starts]
    rng.shuffle(rows)
    groups, headings = check([(name, str(int(cell) + crown)) for name, cell in rows], str(crown) if crown else None)
    assert sorted(headings) == sorted(cards_due(groups, 48, crown)), (headings, groups)


def check_shift(rng):
    """Adding one amount to every value and to the crown moves no tip, up or sideways."""
    rows = [(name, value) for name in "ab" for value in made_up_values(rng)]
    crown, amount, exponent = rng.choice([0, 20, -45]), rng.choice([-20, 7, 10 ** 9]), rng.choice([0, -3, 400])

    def tips(shift):
        film = shoot([(name, f"{value + shift}e{exponent}") for name, value in rows], crown_option=f"{crown + shift}e{exponent}")
        return [(dot.tooltip.split(":")[0], round(x - dot.clip.left, 2), round(y - dot.clip.top, 2))
                for frame in film for dot in part(frame, "tip") for x, y in [dot.anchor()]]

    assert tips(0) == tips(amount)


def check_decimals(rng, forms):
    """--decimals changes nothing but the evidence on the findings' cards, which stays true."""
    def without_evidence(film):
        return re.sub(rb'(class="card"><title>[\w ,]* [a-d][!?]).*?\n</g>', rb"\1", film, flags=re.DOTALL)

    rows, decimals = computed_table(rng, forms), rng.choice([0, 0, 1, 1, 2, 3, 9])
    crown = rng.choice([None, None, "0.25", "-.0401", "2.9"])
    plain, short = film_of(rows, crown_option=crown), film_of(rows, crown_option=crown, decimals=decimals)
    assert without_evidence(short) == without_evidence(plain), (rows, crown, decimals)
    for card, in_full in list(zip(frames(short), frames(plain)))[2:-1]:
        if part(card, "card"):
            said = read_card(card)
            own = re.search(r"(\w)[!?]", said)[1]
            cells = {group: [cell for name, cell in rows if name == group] for group, _ in rows}
            others = [list(map(Fraction, cells[name])) for name in cells if name != own]
            check_rounded_card(said, read_card(in_full), cells[own], others, Fraction(crown or 0), decimals)


def check_clock():
    """A tip is true though its value differs from the crown only in the tenth digit."""
    film = shoot([("A", "10000000.00125"), ("A", "10000000.0031"), ("B", "9999999.9984")], crown_option="1e7")
    scene = next(frame for frame in film if part(frame, "child"))
    ruler, _ = read_ruler(scene, 10 ** 7)
    low, high = ruler[Fraction("0.001")], ruler[Fraction("0.002")]
    [dot] = [dot for dot in part(scene, "tip") if dot.tooltip.startswith("line 2:")]
    assert abs((dot.anchor()[1] - low) / (high - low) - 0.25) < 0.001


def check_bulge(sign, mode):
    """Of values from 10 to 100 that pile up around `mode`, the hair is thickest there."""
    rows = [("a", sign * value) for value in range(10, 101) for _ in range(max(12 - abs(value - mode), 1))]
    [scene] = [frame for frame in shoot(rows) if part(frame, "child")]
    for side in -1, 1:
        bands = {middle: tip_spread(scene, range(sign * middle - 5, sign * middle + 6), side)
                 for middle in (25, 55, 85)}
        assert bands.pop(mode) > 2 * max(bands.values()), "the hair doesn't bulge where values crowd"


def shortened(name):
    def columns(text):
        return len(text) + text.count("長")

    start = max((name[:size] for size in range(25) if columns(name[:size]) <= 24), key=len)
    end = max((name[-size:] for size in range(1, 24) if columns(name[-size:]) <= 23), key=len)
    return name if columns(name) <= 48 else f"{start}…{end}"


def check_hostile(name):
    """A group's or a column's name is only ever words. The viewer refuses any markup that could run."""
    column = name.replace("\x00", "")  # No argument can hold that.
    film = shoot([(name, "-2"), ("other", "-1"), ("other", name)], group="g" + column, value="v" + column)
    opening, legend, droop, scene, _towering, other, _credits = film
    assert part(scene, "child") and part(other, "child") and not any(part(frame, "halo") for frame in film)
    if name.isprintable():
        assert part(scene, "placard")[0].tooltip == name
        for card, whole in (opening, "v" + name), (legend, "g" + name), (droop, name):
            assert shortened(whole) in part(card, "card")[0].tooltip


def made_up_values(rng):
    size, middle = rng.choice([1, 2, 5, 6, 12, 45]), rng.choice([0, 20, 21, 90, -40])
    spread = rng.choice([0, 1, 3, 30])
    values = [middle + rng.randint(-spread, spread) for _ in range(size)]
    if rng.random() < 0.3:
        values += [value + 100 for value in values] + [middle + 50] * rng.randrange(3)
    if rng.random() < 0.3:
        values.append(rng.choice([-300, 300]))
    return values


def made_up_table(rng):
    rows = []
    for name in "abcd"[:rng.randint(1, 4)]:
        # The last two make numbers that differ only far beyond a float's digits.
        form = rng.choice(["{}"] * 6 + ["{}.5", "{}e-2", "{}e400", "{}e-400", "{}.{:020}", "7{1:020}"])
        rows += [(name, form.format(value, rng.randrange(3))) for value in made_up_values(rng)]
    rows += [(rng.choice("ae"), rng.choice(UNREADABLE)) for _ in range(rng.randrange(3))]
    rng.shuffle(rows)
    return rows


def computed_table(rng, forms):
    """Makes a table of fractions, which often round alike, onto the crown or from just a half."""
    rows, divisor = [], rng.choice([3, 7, 8, 200, 3000])
    for name in "abcd"[:rng.randint(1, 4)]:
        form = rng.choice(forms)
        rows += [(name, form.format(value / divisor)) for value in made_up_values(rng)]
    return rows


def close_droops(rng):
    """Makes a table in which depths and shares often tie, or differ only beyond a float's digits."""
    cells = ["-3", "-2", "-2.0", "-2.00000000000000000001", "-1", "0", "1", "2"]
    return [(name, rng.choice(cells)) for name in "abcd" for _ in range(rng.randint(1, 9))]


def lone_readings(rng):
    """Makes two crowds that each have a lone reading, so that one of those gets no card."""
    rows = []
    for name in "ab":
        middle, size = rng.choice([-80, -25, 0, 25, 80]), rng.choice([4, 30, 210])
        rows += [(name, str(middle + rng.randint(-5, 5))) for _ in range(size)]
        rows.append((name, str(rng.choice([-120, -30, -5, -0.01, 0, 0.01, 5, 30, 120]))))
    rng.shuffle(rows)
    return rows


def lone_at_both_ends(rng):
    """Makes crowds with a reading some way beyond each end, which is often at the crown or near it."""
    rows = []
    for name in "ab":
        middle, size = rng.choice([-80, -25, -12, 0, 12, 25, 80]), rng.choice([3, 4, 30, 61])
        rows += [(name, str(middle + rng.randint(-1, 1))) for _ in range(size)]
        for side in -1, 1:
            far = [middle + side * gap for gap in (5, 12, 20, 60)]
            near_crown = [value for value in (-5, -0.01, 0, 0.01, 5) if (value - middle) * side > 1]
            rows.append((name, str(rng.choice(far + near_crown))))
    rng.shuffle(rows)
    return rows


check([])
check([("a", cell) for cell in UNREADABLE * 3])
for seed in range(400):
    check(made_up_table(random.Random(seed)))
for seed in range(150):
    check(close_droops(random.Random(seed)))
    check(lone_readings(random.Random(seed)))
    check(lone_at_both_ends(random.Random(seed)))
for seed in range(200):
    check_choice_of_cards(random.Random(seed))
check([("A", "30")] + [("A", str(70 + at % 21)) for at in range(1050)])
assert len(outliers_seen) == 6, f"tried only these outliers: {outliers_seen}"
assert len(pairs_seen) == 5, f"tried only these pairs of outliers: {pairs_seen}"
assert set(heard) == set(SENTENCES), f"never tried: {set(SENTENCES) - set(heard)}"

# These rulers go past nine digits in both directions, with steps of 1, 2 and 5.
for exponent in range(-11, 11):
    for ends in (0, 9), (0, 10), (0, 24), (-99, 0), (-100, 30), (-24, 7):
        check([("a", f"{end}e{exponent}") for end in ends])

# A crown is often one of the table's own cells, so that readings are on it or only just beside it.
outcomes = set()
for seed in range(300):
    rng = random.Random(seed)
    rows = rng.choice([made_up_table, made_up_table, close_droops])(rng)
    cell = rng.choice([cell for _, cell in rows if cell not in UNREADABLE])
    option = rng.choice(["auto", "auto", cell, cell, "-2", "20.5", "-37.25", "1e-400", "5e401", "7e20"])
    outcomes.add((option == "auto", check(rows, option) is None))
assert len(outcomes) == 4, "each kind of crown should be both drawn and refused"
for seed in range(100):
    rng = random.Random(seed)
    check_choice_of_cards(rng, rng.choice([-12, -4, 4, 9, 500]))
for seed in range(30):
    check_shift(random.Random(seed))
check([], "500")
check_clock()

# These go past twelve digits, in all and significant.
for exponent in range(-14, 14):
    check([("a", f"{end}e{exponent}") for end in (-7, 24)], f"13e{exponent}")
    check([("a", str(10 ** (exponent + 14) + end)) for end in (-7, 24)], f"1e{exponent + 14}")

for seed in range(300):
    check_decimals(random.Random(seed), ["{}"] * 4 + ["{:.1f}", "{:+09.4f}", "{:.3e}", "{:.12E}"])
for seed in range(60):
    check_decimals(random.Random(seed), ["{:.6f}E+00", "{:+.4f}e2", "{:.5f}e-1"])
untried = {NOTE, *ROUNDED_SENTENCES} - set(heard_rounded)
assert not untried, f"never tried: {untried}"

for sign in -1, 1:
    for mode in 25, 55, 85:
        check_bulge(sign, mode)

for hostile in HOSTILE_NAMES:
    check_hostile(hostile)
