"""Finds things in a film's SVG, for read_back.py."""
SVG = "{http://www.w3.org/2000/svg}"


def of_class(element, name):
    return [each for each in element.iter() if each.get("class") == name]


def title(element):
    return element.find(SVG + "title").text or ""
