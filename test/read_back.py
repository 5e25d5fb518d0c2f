#!/usr/bin/env python3
"""Reads finished films back as a viewer would, and holds them against their tables.

It shares nothing with the program: it parses the SVG as XML, measures each tip against the ruler
that's drawn behind it, and checks each sentence on the cards in exact fractions.
"""
import collections
import csv
import io
import math
import os
import random
import re
import subprocess
import xml.etree.ElementTree as ET
from fractions import Fraction

SVG = "{http://www.w3.org/2000/svg}"
DRAWING_TAGS = """svg title defs g use path rect circle ellipse text marker pattern clipPath
    radialGradient stop""".split()
UNREADABLE = ["", "n/a", "NaN", "inf", "1,5", "12 volts"]
SCALE_HEIGHT = 530  # From the bunting to the floor, in pixels.
HALO_RADIUS = 24


def count(text):
    return int(text.replace(",", ""))


def of_class(element, name):
    return [each for each in element.iter() if each.get("class") == name]


def title(element):
    return element.find(SVG + "title").text or ""


# Each sentence that a card may say, and when it's true of a group's values and the other groups'.
def most_reach(values, bar):
    return 2 * sum(value >= Fraction(bar) for value in values) > len(values)


def stands_alone(own, sign, lone, others, nearest):
    *rest, extreme = sorted(sign * value for value in own)
    return (extreme == sign * Fraction(lone) and len(rest) == count(others)
            and max(rest) == sign * Fraction(nearest) < extreme)


def is_divided(own, lower, low, upper, high, strays):
    low, high = Fraction(low), Fraction(high)
    return (low < high and sum(value <= low for value in own) == count(lower)
            and sum(value >= high for value in own) == count(upper)
            and sum(low < value < high for value in own) == count(strays or "0"))


SENTENCES = {
    r"Most of its (\S+) readings are (\S+) or more\. No other group can say the same\.":
        lambda own, others, n, bar: len(own) == count(n) and most_reach(own, bar)
        and not any(most_reach(other, bar) for other in others),
    r"Its only reading is (\S+)\. No other group has most of its readings that high\.":
        lambda own, others, bar: own == [Fraction(bar)]
        and not any(most_reach(other, bar) for other in others),
    r"Its highest reading is (\S+)\. No other group gets that high\.":
        lambda own, others, top: max(own) == Fraction(top) > max(map(max, others)),
    r"One lone reading soars to (\S+)\. None of its other (\S+) is above (\S+)\.":
        lambda own, _, *said: stands_alone(own, 1, *said),
    r"One lone reading sinks to (\S+)\. None of its other (\S+) is below (\S+)\.":
        lambda own, _, *said: stands_alone(own, -1, *said),
    r"(\S+) of its readings are (\S+) or less, and (\S+) are (\S+) or more\. "
    r"(?:Not one|Only (\S+)) lies? between\.":
        lambda own, _, *said: is_divided(own, *said),
    r"All (\S+) of its readings are exactly (\S+)\.":
        lambda own, _, n, value: own == [Fraction(value)] * count(n),
    r"All (\S+) of its readings lie from (\S+) to (\S+)\.":
        lambda own, _, n, low, high:
        (len(own), min(own), max(own)) == (count(n), Fraction(low), Fraction(high)),
    r"(\S+) of its (\S+) readings (?:is|are) below zero\. The lowest is (\S+)\.":
        lambda own, _, below, n, low: (sum(value < 0 for value in own), len(own), min(own))
        == (count(below), count(n), Fraction(low)),
    r"Its only reading is below zero, at (\S+)\.":
        lambda own, _, value: own == [Fraction(value)] and own[0] < 0,
}
heard = collections.Counter()
outliers_seen = set()  # Each one's sign, and whether it's above the rest.


def check_card(card, name, groups):
    own, others = groups[name], [values for other, values in groups.items() if other != name]
    said = " ".join(text.text for text in card.iter(SVG + "text"))
    for pattern, is_true in SENTENCES.items():
        if match := re.fullmatch(r".* (\S+)[!?] " + pattern, said):
            assert match[1] == name and is_true(own, others, *match.groups()[1:]), (said, groups)
            heard[pattern] += 1
            return said
    raise AssertionError(f"a card says something unknown: {said}")


def deepest_droop(groups):
    """Returns a list of the one name that's due the droop card, or an empty list."""
    def share(name, is_counted):
        return Fraction(sum(map(is_counted, groups[name])), len(groups[name]))

    def depth(name):
        return min(bar for bar in groups[name] if share(name, lambda value: value <= bar) >= 0.25)

    negative = {name: share(name, lambda value: value < 0) for name in groups}
    drooping = [name for name in groups if negative[name] >= 0.25]
    return sorted(drooping, key=lambda name: (depth(name), -negative[name]))[:1]


def read_ruler(film):
    """Returns the y of each value that the ruler marks."""
    [ruler] = of_class(film, "ruler")
    return {Fraction(text.text.replace(",", "")): Fraction(re.match(r"M\d+ (.*)H", line.get("d"))[1])
            for line, text in zip(ruler.iter(SVG + "path"), ruler.iter(SVG + "text"))}


def points(curve):
    numbers = [Fraction(each) for each in re.findall(r"-?[\d.]+", curve)]
    return list(zip(numbers[0::2], numbers[1::2]))


def painted(element, tooltip=None):
    """Yields each shape, from the back to the front, with what pointing at it shows."""
    if element.find(SVG + "title") is not None:
        tooltip = title(element)
    if element.tag == SVG + "g":
        for each in element:
            yield from painted(each, tooltip)
    elif element.tag != SVG + "title":
        yield element, tooltip


def trace(curve):
    """Returns points all along a path that's made of quadratic curves."""
    knots = [(float(x), float(y)) for x, y in points(curve)]
    assert curve.count("Q") * 2 + 1 == len(knots)
    return [tuple((1 - t) ** 2 * a + 2 * t * (1 - t) * b + t * t * c for a, b, c in zip(*knots[at:at + 3]))
            for at in range(0, len(knots) - 1, 2) for t in (step / 16 for step in range(17))]


def check_strand(paths, other_tips, crown):
    """A strand shows beyond its halo. It has a pale edge among longer hair, and that hides no tip."""
    *edges, strand = paths
    line = trace(strand.get("d"))
    assert max(math.dist(each, line[-1]) for each in line) > 1.5 * HALO_RADIUS, "a strand is all halo"

    height = line[-1][1] - crown
    if any(abs(y - crown) > abs(height) and (y - crown) * height >= 0 for _, y in other_tips):
        assert [edge.get("stroke") for edge in edges] == ["#f6ecd2"], "a strand is dark on dark"
    for edge in edges:
        width = float(edge.get("stroke-width"))
        assert width > 2 * float(strand.get("stroke-width"))
        assert all(math.dist(each, tip) > width for tip in other_tips for each in line)
    assert all(math.dist(line[-1], tip) > HALO_RADIUS for tip in other_tips)


def check_outlier(child, crown):
    """Whoever has an outlier has one halo, on its tip, and nothing else is painted over that."""
    shapes = list(painted(child))
    tips = {tooltip: points(shape.get("d"))[-1] for shape, tooltip in shapes
            if shape.tag == SVG + "path" and (tooltip or "").startswith("line ")}
    halos = [at for at, (shape, _) in enumerate(shapes) if shape.get("href") == "#halo"]
    if len(tips) < 5:
        assert not halos
        return

    # The rule is measured on the picture, where a gap within rounding of the bar may go either way.
    ys, quarter, rounding = sorted(y for _, y in tips.values()), len(tips) // 4, 0.1
    gaps = {ys[0]: ys[1] - ys[0], ys[-1]: ys[-1] - ys[-2]}
    widest, bar = max(gaps.values()), max(2 * (ys[-1 - quarter] - ys[quarter]), SCALE_HEIGHT / 12)
    if not halos:
        assert widest < bar + rounding, "an outlier has no halo"
        return

    [at] = halos
    halo, lone = shapes[at]
    covering = {tooltip for _, tooltip in shapes[at:]} - {lone}
    assert not covering, f"{len(covering)} other things are painted over an outlier's halo"
    assert lone in tips, "pointing at a halo doesn't show its reading"
    assert gaps[tips[lone][1]] > max(widest, bar) - rounding
    center = map(Fraction, re.findall(r"-?[\d.]+", halo.get("transform")))
    assert math.dist(center, tips[lone]) < rounding
    check_strand([shape for shape, tooltip in shapes if tooltip == lone and shape is not halo],
                 [(float(x), float(y)) for each, (x, y) in tips.items() if each != lone], crown)

    value, other = (Fraction(each.split(": ")[1]) for each in (lone, min(tips.keys() - {lone})))
    outliers_seen.add(((value > 0) - (value < 0), value > other))


def check_hairs(child, values, ruler):
    crown, mark = ruler[0], max(ruler, key=abs)
    pixels_per_unit = (crown - ruler[mark]) / mark if mark else 0
    head_x = int(re.fullmatch(r"translate\((\d+)\)", child.get("transform"))[1])
    [hairdo] = of_class(child, "hairdo")
    drawn = []
    for hair in hairdo:
        value = Fraction(title(hair).split(": ")[1])
        [curve] = {path.get("d") for path in hair.iter(SVG + "path")}
        xs, ys = zip(*points(curve))

        # The tip and the ruler's mark are each drawn to a hundredth of a pixel.
        assert abs(crown - value * pixels_per_unit - ys[-1]) < 0.03, (value, curve, ruler)
        assert all(0 < head_x + x < 480 for x in xs) and all(0 < y < 680 for y in ys)
        drawn.append(value)
    assert sorted(drawn) == sorted(values)


def shoot(rows):
    table = io.StringIO()
    csv.writer(table).writerows([("g", "v")] + rows)
    command = [os.environ["PROGRAM"], "-", "--value", "v", "--group", "g"]
    done = subprocess.run(command, input=table.getvalue().encode(), capture_output=True, check=True)
    film = ET.fromstring(done.stdout)
    assert {each.tag for each in film.iter()} <= {SVG + tag for tag in DRAWING_TAGS}
    ids = {"#" + each.get("id", "") for each in film.iter()}
    assert all(each.get("href") in ids for each in film.iter(SVG + "use"))
    return film


def check(rows):
    groups = {}
    for name, cell in rows:
        if cell not in UNREADABLE:
            groups.setdefault(name, []).append(Fraction(cell))

    film = shoot(rows)
    ruler, names, cards, droops = read_ruler(film), [], [], []
    _opening, _legend, *story, credits = of_class(film, "frame")
    for frame in story:
        cards += of_class(frame, "card")
        for child in of_class(frame, "child"):
            names.append(title(of_class(child, "placard")[0]))
            check_hairs(child, groups[names[-1]], ruler)
            check_outlier(child, ruler[0])
            while cards:
                if check_card(cards.pop(), names[-1], groups).startswith("Oh, what a droop"):
                    droops.append(names[-1])
    assert names == list(groups) and not cards
    assert droops == deepest_droop(groups), (droops, groups)

    said = " ".join(text.text for text in credits.iter(SVG + "text"))
    unreadable = re.search(r"(\S+) unreadable row", said)
    assert count(unreadable[1] if unreadable else "0") == sum(cell in UNREADABLE for _, cell in rows)
    assert count(re.search(r"Starring (\S+)", said)[1]) == sum(map(len, groups.values()))


def made_up_values(rng):
    size, middle = rng.choice([1, 2, 5, 6, 12, 45]), rng.choice([0, 20, 21, 90, -40])
    spread = rng.choice([0, 1, 3, 30])
    values = [middle + rng.randint(-spread, spread) for _ in range(size)]
    if rng.random() < 0.3:
        values += [value + 100 for value in values] + [middle + 50] * rng.randrange(3)
    if rng.random() < 0.3:
        values.append(rng.choice([-300, 300]))
    return values


def made_up_table(rng):
    rows = []
    for name in "abcd"[:rng.randint(1, 4)]:
        # The last two make numbers that differ only far beyond a float's digits.
        form = rng.choice(["{}"] * 6 + ["{}.5", "{}e-2", "{}e400", "{}e-400", "{}.{:020}", "7{1:020}"])
        rows += [(name, form.format(value, rng.randrange(3))) for value in made_up_values(rng)]
    rows += [(rng.choice("ae"), rng.choice(UNREADABLE)) for _ in range(rng.randrange(3))]
    rng.shuffle(rows)
    return rows


def close_droops(rng):
    """Makes a table in which depths and shares often tie, or differ only beyond a float's digits."""
    cells = ["-3", "-2", "-2.0", "-2.00000000000000000001", "-1", "0", "1", "2"]
    return [(name, rng.choice(cells)) for name in "abcd" for _ in range(rng.randint(1, 9))]


def lone_readings(rng):
    """Makes two crowds that each have a lone reading, so that one of those gets no card."""
    rows = []
    for name in "ab":
        middle, size = rng.choice([-80, -25, 0, 25, 80]), rng.choice([4, 30, 210])
        rows += [(name, str(middle + rng.randint(-5, 5))) for _ in range(size)]
        rows.append((name, str(rng.choice([-120, -30, -5, -0.01, 0, 0.01, 5, 30, 120]))))
    rng.shuffle(rows)
    return rows


check([])
for seed in range(400):
    check(made_up_table(random.Random(seed)))
for seed in range(150):
    check(close_droops(random.Random(seed)))
    check(lone_readings(random.Random(seed)))
check([("A", "30")] + [("A", str(70 + at % 21)) for at in range(1050)])
assert len(outliers_seen) == 6, f"tried only these outliers: {outliers_seen}"
assert set(heard) == set(SENTENCES), f"never tried: {set(SENTENCES) - set(heard)}"

for hostile in ["</title><script>alert(1)</script>", '"&]]><!--', "\x00\x1b\uffff", "a\nb", "長" * 999]:
    assert len(of_class(shoot([(hostile, "-1"), ("other", "-2")]), "child")) == 2
