"""Works out what a viewer paints for a film: each shape, where it lands, and in what ink.

It follows references, transforms, inherited styles, markers and clips. It refuses any tag or
attribute that it doesn't know, so that nothing can move or hide a shape behind its back.
"""
import functools
import math
import operator
import re
import xml.etree.ElementTree as ET
from typing import NamedTuple

SVG = "{http://www.w3.org/2000/svg}"
INITIAL_STYLE = {"fill": "#000000", "stroke": "none", "stroke-width": "1", "stroke-opacity": "1",
                 "stroke-dasharray": "none", "marker-end": "none", "pointer-events": "auto",
                 "font-size": "16"}
PAINT = " ".join(INITIAL_STYLE) + """ id class transform opacity stroke-linecap stroke-linejoin
    font-style font-weight text-anchor"""
ATTRIBUTES = {SVG + tag: set(names.split()) for tag, names in {
    "svg": "width height viewBox font-family text-anchor",
    "title": "",
    "defs": "",
    "g": PAINT + " clip-path",
    "use": PAINT + " href y",
    "path": PAINT + " d",
    "rect": PAINT + " x y width height rx",
    "circle": PAINT + " cx cy r",
    "ellipse": PAINT + " cx cy rx ry",
    "text": PAINT + " x y",
    "marker": "id overflow",
    "clipPath": "id",
    "pattern": "id width height patternUnits",
    "radialGradient": "id r",
    "stop": "offset stop-color stop-opacity",
}.items()}
SHAPES = {"path", "rect", "circle", "ellipse", "text"}
UNMOVED = (1, 0, 0, 1, 0, 0)


def rotation(degrees, x=0, y=0):
    cos, sin = math.cos(math.radians(degrees)), math.sin(math.radians(degrees))
    return cos, sin, -sin, cos, x - x * cos + y * sin, y - x * sin - y * cos


TRANSFORMS = {
    "matrix": lambda *matrix: matrix,
    "translate": lambda x, y=0: (1, 0, 0, 1, x, y),
    "scale": lambda x, y=None: (x, 0, 0, x if y is None else y, 0, 0),
    "rotate": rotation,
}


def numbers(text):
    return [float(each) for each in re.findall(r"-?[\d.]+", text)]


@functools.lru_cache(4096)
def transformed(matrix, transform):
    assert re.fullmatch(r"(\w+\([-\d. ]+\) ?)+", transform), transform
    for name, arguments in re.findall(r"(\w+)\((.*?)\)", transform):
        (a, b, c, d, e, f), (g, h, i, j, k, l) = matrix, TRANSFORMS[name](*numbers(arguments))
        matrix = (a * g + c * h, b * g + d * h, a * i + c * j, b * i + d * j,
                  a * k + c * l + e, b * k + d * l + f)
    return matrix


@functools.lru_cache(4096)
def knots(curve):
    """Returns the ends and control points of a level line, or of one unbroken run of curves."""
    if re.fullmatch(r"M[\d.]+ [\d.]+H[\d.]+", curve):
        left, y, right = numbers(curve)
        return [(left, y), (right, y)]
    assert re.fullmatch(r"M. .( C.( .){5}| Q.( .){3})+", re.sub(r"-?[\d.]+", "n", curve)), curve
    found = numbers(curve)
    return list(zip(found[0::2], found[1::2]))


@functools.cache
def bezier_weights(degree, steps):
    return [[math.comb(degree, at) * t ** at * (1 - t) ** (degree - at) for at in range(degree + 1)]
            for t in (step / steps for step in range(steps + 1))]


def lightness(color, opacity):
    """Returns 0 for black and 1 for white, or None for an ink that's mostly see-through."""
    if color in ("none", "url(#grain)", "url(#vignette)") or opacity < 0.5:
        return None
    assert re.fullmatch("#[0-9a-f]{6}", color), color
    return sum(bytes.fromhex(color[1:])) / (3 * 255)


class Box(NamedTuple):
    left: float
    top: float
    right: float
    bottom: float

    def holds(self, point, margin=0):
        return (self.left + margin < point[0] < self.right - margin
                and self.top + margin < point[1] < self.bottom - margin)


class Mark(NamedTuple):
    """A shape as it's painted. Positions are in the whole film's pixels."""
    element: ET.Element
    matrix: tuple = UNMOVED
    style: dict = INITIAL_STYLE
    opacity: float = 1
    part_of: tuple = ()  # Its own class or id, and those of all that it's inside.
    tooltip: str = None
    clip: Box = None

    @property
    def tag(self):
        return self.element.tag[len(SVG):]

    @property
    def zoom(self):
        a, b, c, d, _, _ = self.matrix
        return min(math.hypot(a, b), math.hypot(c, d))

    @property
    def fill(self):
        return lightness(self.style["fill"], self.opacity)

    @property
    def stroke(self):
        opacity = self.opacity * float(self.style["stroke-opacity"]) if self.stroke_width else 0
        return lightness(self.style["stroke"], opacity)

    @property
    def stroke_width(self):
        return float(self.style["stroke-width"]) * self.zoom

    def number(self, attribute):
        return float(self.element.get(attribute, 0))

    def place(self, x, y):
        a, b, c, d, e, f = self.matrix
        return a * x + c * y + e, b * x + d * y + f

    def anchor(self):
        """Returns a circle's center, the start of a text's baseline, or a path's origin."""
        return self.place(*map(self.number, ("cx", "cy") if self.tag == "circle" else "xy"))

    def points(self):
        return [self.place(*knot) for knot in knots(self.element.get("d"))]

    def flattened(self, steps=16):
        """Returns points all along a path, by cutting each of its curves into that many steps."""
        rest, points = self.points(), []
        for command in re.findall("[CQ]", self.element.get("d")):
            degree = 3 if command == "C" else 2
            curve, rest = rest[:degree + 1], rest[degree:]
            xs, ys = zip(*curve)
            points += [(sum(map(operator.mul, weights, xs)), sum(map(operator.mul, weights, ys)))
                       for weights in bezier_weights(degree, steps)]
        assert len(rest) == 1, "a path has more than curves"
        return points

    def box(self):
        x, y, width, height = map(self.number, ("x", "y", "width", "height"))
        return Box(*self.place(x, y), *self.place(x + width, y + height))


def paint(element, outer, ids):
    """Yields the element's marks, from the back to the front. `outer` is what it inherits."""
    tag, own = element.tag[len(SVG):], element.attrib
    if tag not in SHAPES and tag not in ("g", "use"):
        return

    _, matrix, style, opacity, part_of, tooltip, clip = outer
    if "transform" in own:
        matrix = transformed(matrix, own["transform"])
    if tag == "use" and "y" in own:
        matrix = transformed(matrix, f"translate(0 {own['y']})")
    if (title := element.find(SVG + "title")) is not None:
        tooltip = title.text or ""
    if "clip-path" in own:
        assert clip is None, "one clip is inside another"
        [outline] = ids[own["clip-path"][4:-1]]
        clip = next(paint(outline, Mark(None, matrix), ids)).box()
    mark = Mark(element, matrix, style | {name: own[name] for name in own.keys() & style.keys()},
                opacity * float(own.get("opacity", 1)),
                part_of + (own.get("class"), own.get("id")), tooltip, clip)

    if tag not in SHAPES:
        for inner in [ids[own["href"]]] if tag == "use" else element:
            yield from paint(inner, mark, ids)
        return

    yield mark
    if tag == "path" and mark.style["marker-end"] != "none":
        marker = ids[mark.style["marker-end"][4:-1]]
        assert marker.get("overflow") == "visible", "a marker is cut off"
        x, y = knots(own["d"])[-1]
        matrix = transformed(matrix, f"translate({x} {y}) scale({mark.style['stroke-width']})")
        end = Mark(None, matrix, INITIAL_STYLE, mark.opacity, mark.part_of + (marker.get("id"),), tooltip, clip)
        for inner in marker:
            yield from paint(inner, end, ids)


def frames(svg):
    """Returns each frame's marks, having checked that it's in view, and in the order of reading."""
    film = ET.fromstring(svg)
    for element in film.iter():
        assert element.attrib.keys() <= ATTRIBUTES[element.tag], (element.tag, element.attrib)
    named = [each for each in film.iter() if "id" in each.attrib]
    ids = {"#" + each.get("id"): each for each in named}
    assert len(ids) == len(named) and all(each.get("href") in ids for each in film.iter(SVG + "use"))

    x, y, width, height = numbers(film.get("viewBox"))
    view, found = Box(x, y, x + width, y + height), {}
    for mark in (mark for element in film for mark in paint(element, Mark(None), ids)):
        if mark.clip in found:
            found[mark.clip].append(mark)
            continue

        # This is a new frame, or the stock or the backdrop around the frames.
        box = mark.clip or mark.box()
        assert all(box.top >= earlier.bottom or box.bottom <= earlier.top or box.left >= earlier.right
                   for earlier in found), "something is painted over an earlier frame"
        if mark.clip:
            assert view.holds(box[:2]) and view.holds(box[2:]), "a frame is out of view"
            assert all(box.top >= earlier.top for earlier in found)
            found[box] = [mark]
    return list(found.values())


def part(marks, name, tag=None):
    return [mark for mark in marks if name in mark.part_of and tag in (None, mark.tag)]


def scenes_in(svg):
    """Returns the frames that show a child."""
    return [frame for frame in frames(svg) if part(frame, "child")]


def painted_over(marks, mark):
    """Returns the later marks that could hide this one, from the eye or from the pointer."""
    return [each for each in marks[marks.index(mark) + 1:]
            if each.style["pointer-events"] != "none" or (each.fill, each.stroke) != (None, None)]


def stands_out(ink, ground):
    return None not in (ink, ground) and abs(ink - ground) > 0.4


def read(texts, ground):
    """Returns what the texts say, having checked that they can be read against that lightness."""
    for text in texts:
        assert stands_out(text.fill, ground) and text.clip.holds(text.anchor()), text.element.text
        assert float(text.style["font-size"]) * text.zoom >= 5, f"{text.element.text} is too small"
    return [text.element.text for text in texts]
