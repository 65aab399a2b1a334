#!/usr/bin/env python3
# Holds what the built program draws with --pens against its usual drawing, and against its --list.
import os
import re
import subprocess
import xml.etree.ElementTree as xml
from collections import Counter

LABEL = "{http://www.inkscape.org/namespaces/inkscape}label"


def draw(*arguments):
    """Returns the page, and each of its layers with the nouns that --list gives for it."""
    command = [os.environ["PROGRAM"], *arguments, "--list", "--out", "verb.svg"]
    listing = subprocess.run(command, check=True, capture_output=True).stdout.decode().splitlines()
    page = xml.parse("verb.svg").getroot()
    layers = page[2:]
    assert len(layers) == len(listing)
    assert [layer.get(LABEL) for layer in layers[-2:]] == listing[-2:]

    markers = []
    for layer, line in zip(layers[:-2], listing):
        label, nouns = line.split(": ")
        assert layer.get(LABEL) == label
        markers.append((layer, re.findall(r"(\w+)(?: \(with (.*?)\))?(?:, |$)", nouns)))
    return page, markers


def strokes(layer):
    return Counter(path.get("d") for path in layer)


def style(layer):
    return {key: value for key, value in layer.items() if key not in ("id", LABEL)}


def check(box, *arguments):
    with open("box.txt", "w", encoding="utf-8") as file:
        file.writelines(f"{color.upper()} {name}\n" for name, color in box.items())
    usual_page, usual = draw(*arguments)
    page, markers = draw(*arguments, "--pens", "box.txt")

    # The paper, the sentence and the fineliners are as usual.
    assert page.attrib == usual_page.attrib and page[1].text == usual_page[1].text
    for layer, before in zip(page[-2:], usual_page[-2:]):
        assert style(layer) == style(before) and strokes(layer) == strokes(before)

    # Each marker is from the box, and draws every stroke of its nouns once, and nothing else.
    strokes_of = {noun: strokes(layer) for layer, [(noun, _)] in usual}
    names, listed = [], {noun: [] for noun in strokes_of}
    for number, (layer, nouns) in enumerate(markers, 1):
        name = re.fullmatch(f"{number} (.*) marker", layer.get(LABEL))[1]
        names.append(name)
        assert style(layer) == {**style(usual[0][0]), "stroke": box[name]}
        assert nouns and strokes(layer) == sum((strokes_of[noun] for noun, _ in nouns), Counter())
        for noun, partner in nouns:
            listed[noun].append((name, partner))

    # Each is loaded once, with the light ones first.
    def darkness(name):
        red, green, blue = bytes.fromhex(box[name][1:])
        return -(3 * red + 6 * green + blue)

    loaded = set(names)
    assert names == sorted((name for name in box if name in loaded), key=darkness)

    # Each noun has one marker, or two that name each other, and no other noun has the same.
    for entries in listed.values():
        name, partner = entries[0]
        assert entries == [(name, partner)] + ([(partner, name)] if partner else [])
    assert len({tuple(entries) for entries in listed.values()}) == len(listed)


# Two of these have awkward names, and one has the black fineliner's color.
seven = {
    "<rot> & \"grün\" 'x'": "#e02020",
    "gray  fineliner": "#ff8800",
    "yellow": "#ffe000",
    "green": "#20a040",
    "black": "#17131c",
    "violet": "#8030c0",
    "sky": "#40b8f0",
}
check(dict(list(seven.items())[:3]), "-n", "0", "-s", "340")
check(dict(list(seven.items())[:4]), "-n", "3", "-s", "11")
check(seven, "-n", "10", "-s", "3")
check(seven, "-n", "10", "-s", "17", "--subject", "König")

# With white markers, the SVG is byte for byte as it is without them.
four = dict(list(seven.items())[:4])
saved = []
for box in four, {"white": "#ffffff", **four, "blender": "#f0f0f0"}:
    check(box, "-n", "2", "-s", "11")
    with open("verb.svg", "rb") as file:
        saved.append(file.read())
assert saved[0] == saved[1]

# There's no limit on the number of markers.
check({f"no. {at}": f"#{at * 167:06x}" for at in range(100_000)}, "-n", "10", "-s", "1")
