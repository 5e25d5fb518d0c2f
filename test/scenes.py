"""Holds a child's scene against its group's rows, for read_back.py."""
import math
import re
from fractions import Fraction

from viewer import SVG, of_class, title

SCALE_HEIGHT = 530  # From the bunting to the floor, in pixels.
HALO_RADIUS = 24
outliers_seen = set()  # Each one's sign, and whether it's above the rest.



def read_ruler(film):
    """Returns the y of each value that the ruler marks."""
    [ruler] = of_class(film, "ruler")
    return {Fraction(text.text.replace(",", "")): Fraction(re.match(r"M\d+ (.*)H", line.get("d"))[1])
            for line, text in zip(ruler.iter(SVG + "path"), ruler.iter(SVG + "text"))}


def points(curve):
    numbers = [Fraction(each) for each in re.findall(r"-?[\d.]+", curve)]
    return list(zip(numbers[0::2], numbers[1::2]))


def painted(element, tooltip=None):
    """Yields each shape, from the back to the front, with what pointing at it shows."""
    if element.find(SVG + "title") is not None:
        tooltip = title(element)
    if element.tag == SVG + "g":
        for each in element:
            yield from painted(each, tooltip)
    elif element.tag != SVG + "title":
        yield element, tooltip


def trace(curve):
    """Returns points all along a path that's made of quadratic curves."""
    knots = [(float(x), float(y)) for x, y in points(curve)]
    assert curve.count("Q") * 2 + 1 == len(knots)
    return [tuple((1 - t) ** 2 * a + 2 * t * (1 - t) * b + t * t * c for a, b, c in zip(*knots[at:at + 3]))
            for at in range(0, len(knots) - 1, 2) for t in (step / 16 for step in range(17))]


def check_strand(paths, other_tips, crown):
    """A strand shows beyond its halo. It has a pale edge among longer hair, and that hides no tip."""
    *edges, strand = paths
    line = trace(strand.get("d"))
    assert max(math.dist(each, line[-1]) for each in line) > 1.5 * HALO_RADIUS, "a strand is all halo"

    height = line[-1][1] - crown
    if any(abs(y - crown) > abs(height) and (y - crown) * height >= 0 for _, y in other_tips):
        assert [edge.get("stroke") for edge in edges] == ["#f6ecd2"], "a strand is dark on dark"
    for edge in edges:
        width = float(edge.get("stroke-width"))
        assert width > 2 * float(strand.get("stroke-width"))
        assert all(math.dist(each, tip) > width for tip in other_tips for each in line)
    assert all(math.dist(line[-1], tip) > HALO_RADIUS for tip in other_tips)


def check_outlier(child, crown):
    """Whoever has an outlier has one halo, on its tip, and nothing else is painted over that."""
    shapes = list(painted(child))
    tips = {tooltip: points(shape.get("d"))[-1] for shape, tooltip in shapes
            if shape.tag == SVG + "path" and (tooltip or "").startswith("line ")}
    halos = [at for at, (shape, _) in enumerate(shapes) if shape.get("href") == "#halo"]
    if len(tips) < 5:
        assert not halos
        return

    # The rule is measured on the picture, where a gap within rounding of the bar may go either way.
    ys, quarter, rounding = sorted(y for _, y in tips.values()), len(tips) // 4, 0.1
    gaps = {ys[0]: ys[1] - ys[0], ys[-1]: ys[-1] - ys[-2]}
    widest, bar = max(gaps.values()), max(2 * (ys[-1 - quarter] - ys[quarter]), SCALE_HEIGHT / 12)
    if not halos:
        assert widest < bar + rounding, "an outlier has no halo"
        return

    [at] = halos
    halo, lone = shapes[at]
    covering = {tooltip for _, tooltip in shapes[at:]} - {lone}
    assert not covering, f"{len(covering)} other things are painted over an outlier's halo"
    assert lone in tips, "pointing at a halo doesn't show its reading"
    assert gaps[tips[lone][1]] > max(widest, bar) - rounding
    center = map(Fraction, re.findall(r"-?[\d.]+", halo.get("transform")))
    assert math.dist(center, tips[lone]) < rounding
    check_strand([shape for shape, tooltip in shapes if tooltip == lone and shape is not halo],
                 [(float(x), float(y)) for each, (x, y) in tips.items() if each != lone], crown)

    value, other = (Fraction(each.split(": ")[1]) for each in (lone, min(tips.keys() - {lone})))
    outliers_seen.add(((value > 0) - (value < 0), value > other))


def check_hairs(child, values, ruler):
    crown, mark = ruler[0], max(ruler, key=abs)
    pixels_per_unit = (crown - ruler[mark]) / mark if mark else 0
    head_x = int(re.fullmatch(r"translate\((\d+)\)", child.get("transform"))[1])
    [hairdo] = of_class(child, "hairdo")
    drawn = []
    for hair in hairdo:
        value = Fraction(title(hair).split(": ")[1])
        [curve] = {path.get("d") for path in hair.iter(SVG + "path")}
        xs, ys = zip(*points(curve))

        # The tip and the ruler's mark are each drawn to a hundredth of a pixel.
        assert abs(crown - value * pixels_per_unit - ys[-1]) < 0.03, (value, curve, ruler)
        assert all(0 < head_x + x < 480 for x in xs) and all(0 < y < 680 for y in ys)
        drawn.append(value)
    assert sorted(drawn) == sorted(values)
