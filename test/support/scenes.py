"""Holds a child's scene against its group's rows."""
import math
import re
from decimal import Decimal
from fractions import Fraction

from .cards import counted
from .viewer import painted_over, part, read, stands_out

CHILD_HEIGHT = 182
HALO_RADIUS = 24
ROUNDING = 0.03  # A tip and the ruler's marks are each drawn to a hundredth of a pixel.


def wall_of(scene):
    assert part(scene, "stage"), "a scene has no stage"
    return part(scene, "stage", "rect")[0].fill


def hairs_of(scene):
    """Returns the curves that make up each hair, by its tooltip. A strand's pale edge comes first."""
    hairs = {}
    for mark in part(scene, "hairdo", "path"):
        if "halo" not in mark.part_of:
            hairs.setdefault(mark.tooltip, []).append(mark)
    return hairs


def value_of(tooltip):
    return Fraction(tooltip.split(": ")[1])


def true_y(ruler, height):
    mark = max(ruler, key=abs)
    return ruler[0] + (float(height / mark) * (ruler[mark] - ruler[0]) if height else 0)


def check_style(labels, most_digits):
    """A ruler is plain if no label then has too many digits. Otherwise, all but 0 have exponents."""
    plain = [f"{Decimal(label.replace(',', '')).normalize():,f}" for label in labels]
    if all(sum(map(str.isdigit, label)) <= most_digits for label in plain):
        assert labels == plain, f"a ruler should be plain: {labels}"
    else:
        assert all(re.fullmatch(r"0|-?[1-9](\.\d*[1-9])?e-?\d+", label) for label in labels), labels


def read_ruler(scene, crown):
    """Returns the y of each mark, by its value minus the crown, and the label on the one solid line."""
    wall, ruler = wall_of(scene), {}
    lines, labels = part(scene, "ruler", "path"), part(scene, "ruler", "text")
    texts = read(labels, wall)
    check_style(texts, 12 if crown else 9)
    for line, label, text in zip(lines, labels, texts, strict=True):
        (left, y), (right, right_y) = line.points()
        assert y == right_y and left < line.clip.left + 20 and right > line.clip.right - 20
        assert stands_out(line.stroke, wall), "a gridline can't be seen"
        assert 0 <= y - label.anchor()[1] < 8, "a label isn't on its gridline"
        assert ruler.setdefault(Fraction(text.replace(",", "")) - crown, y) == y
    assert all(abs(y - true_y(ruler, value)) < ROUNDING for value, y in ruler.items()), ruler
    assert all({"ruler", "child"} & set(mark.part_of) for mark in painted_over(scene, lines[0]))
    [solid] = [text for line, text in zip(lines, texts) if line.style["stroke-dasharray"] == "none"]
    assert Fraction(solid.replace(",", "")) == crown and len(ruler) == len(lines)
    return ruler, solid


def check_seat(scene, crown_y):
    """The top of the head is on the crown's line, its hair grows from it, and it sits on the slide's foot."""
    [head] = part(scene, "head", "circle")
    center, radius = head.anchor(), head.number("r") * head.zoom
    assert head.fill and abs(center[1] - radius - head.stroke_width / 2 - crown_y) < 0.5, "the crown is off"
    for *_, hair in hairs_of(scene).values():
        assert math.dist(hair.points()[0], center) <= radius + 1, "a hair has no root"
    assert math.dist(part(scene, "slide")[0].anchor(), (center[0], crown_y)) < ROUNDING

    # Cushions fill all the height between the floor and the child.
    _wall, floor, *cushions = (mark.box() for mark in part(scene, "stage", "rect"))
    tops = [box.top for box in [floor] + cushions]
    bottoms = [box.bottom for box in cushions] + [crown_y + CHILD_HEIGHT]
    assert all(abs(top - bottom) < ROUNDING for top, bottom in zip(tops, bottoms)), "a child floats"


def check_placard(scene, name, values, crown, crown_label):
    ribbon, *lines = part(scene, "placard")
    below = sum(value < crown for value in values)
    count = counted(len(values), "hair") + (f", {below:,} below {crown_label}" if crown and below else "")
    assert read(lines, ribbon.fill) == [name, count], "a placard is wrong"


def check_hairs(scene, rows, ruler, crown):
    """Each of the group's rows, as a line and a cell, is one hair with its tip at the true height."""
    assert hairs_of(scene).keys() == {f"line {line}: {cell}" for line, cell in rows}
    for tooltip, (*edges, hair) in hairs_of(scene).items():
        height, points = value_of(tooltip) - crown, hair.points()
        assert len(edges) <= ("strand" in hair.part_of), "a row has two hairs"
        assert all(edge.points() == points for edge in edges)
        assert abs(points[-1][1] - true_y(ruler, height)) < ROUNDING, ("a tip is off", height, points, ruler)
        assert all(hair.clip.holds(point) for point in points), "a hair leaves its frame"

        # A hair that arched past its tip would seem to reach further than its value does.
        if "strand" not in hair.part_of:
            root, *bends, tip = (y if height < 0 else -y for _, y in points)
            assert max(bends) < max(root, tip) + 0.1, "a hair overshoots its tip"

            # Standing hair climbs to its tip, and drooping hair doesn't, even if the tip is on the crown's line.
            (_, waist_y), _, (_, tip_y) = points[-3:]
            assert (waist_y > tip_y + 0.1) == (height >= 0), ("a hair droops or stands wrongly", tooltip)


def check_ink(scene):
    """Every hair can be seen and pointed at, and has a dot on its tip. Only hair is in front of it."""
    hairs, dots, wall = hairs_of(scene), part(scene, "tip"), wall_of(scene)
    assert [dot.tooltip for dot in dots] == list(hairs), "a tip has no dot, or has two"
    for dot, (*_, hair) in zip(dots, hairs.values()):
        assert stands_out(hair.stroke, wall) and stands_out(dot.fill, wall), "a hair can't be seen"
        assert hair.stroke_width >= (1 if len(hairs) <= 30 else 0.05)
        assert hair.style["stroke-dasharray"] == "none" and hair.style["pointer-events"] != "none"
        radius = dot.number("r") * dot.zoom
        assert radius > 1.5 * hair.stroke_width and math.dist(dot.anchor(), hair.points()[-1]) < 0.001
        assert dot.clip.holds(dot.anchor(), margin=max(radius, HALO_RADIUS))
    assert all("hairdo" in mark.part_of for mark in painted_over(scene, part(scene, "hairdo")[0]))
