#!/usr/bin/env python3
"""Charts groups and columns whose names look like markup."""
from support.program import film_of
from support.viewer import frames, part

HOSTILE_NAMES = ["</title><script>alert(1)</script>", '"&]]><!--', "\x00\x1b\uffff", "a\nb", "長" * 999,
                 '" onload="alert(1)', '</text><use href="#halo"/><text>', "&lt;b&gt;&#0;", "<?xml?>"]


def shortened(name):
    def columns(text):
        return len(text) + text.count("長")

    start = max((name[:size] for size in range(25) if columns(name[:size]) <= 24), key=len)
    end = max((name[-size:] for size in range(1, 24) if columns(name[-size:]) <= 23), key=len)
    return name if columns(name) <= 48 else f"{start}…{end}"


def check_hostile(name):
    """A group's or a column's name is only ever words. The viewer refuses any markup that could run."""
    column = name.replace("\x00", "")  # No argument can hold that.
    rows = [(name, "-2"), ("other", "-1"), ("other", name)]
    film = frames(film_of(rows, group="g" + column, value="v" + column))
    opening, legend, droop, scene, _towering, other, _credits = film
    assert part(scene, "child") and part(other, "child") and not any(part(frame, "halo") for frame in film)
    if name.isprintable():
        assert part(scene, "placard")[0].tooltip == name
        for card, whole in (opening, "v" + name), (legend, "g" + name), (droop, name):
            assert shortened(whole) in part(card, "card")[0].tooltip


for hostile in HOSTILE_NAMES:
    check_hostile(hostile)
