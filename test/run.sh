#!/bin/sh
# Tries the built program, $PROGRAM. It runs in an empty folder.
set -eu

# The largest drawing has nothing in it that a plotter couldn't draw.
"$PROGRAM" --nested 10 --seed 1 --out largest.svg 2> sentence
python3 - <<'END'
import re
import xml.etree.ElementTree as xml

SVG = "{http://www.w3.org/2000/svg}"
page = xml.parse("largest.svg").getroot()
_, _, width, height = map(float, page.get("viewBox").split())
assert (page.get("width"), page.get("height")) == (f"{width:g}mm", f"{height:g}mm")

_title, description, *layers = page
assert description.text == " ".join(open("sentence", encoding="utf-8").read().splitlines()[:2])
assert len({layer.get("stroke") for layer in layers}) == len(layers) == 24 + 2
for layer in layers:
    assert layer.tag == SVG + "g" and layer.get("fill") == "none" and len(layer) > 0
    assert (float(layer.get("stroke-opacity")) < 1) == (layer in layers[:-2])
    for path in layer:
        assert path.tag == SVG + "path" and list(path.attrib) == ["d"]
        assert re.fullmatch(r"M[\d.]+ [\d.]+(L[\d.]+ [\d.]+)+", path.get("d"))
        for x, y in re.findall(r"([\d.]+) ([\d.]+)", path.get("d")):
            assert 5 <= float(x) <= width - 5 and 5 <= float(y) <= height - 5
END

# The extreme seeds work, and repeat.
for seed in -9223372036854775808 9223372036854775807; do
  "$PROGRAM" --seed "$seed" > printed.svg 2> sentence
  "$PROGRAM" --seed "$seed" --out saved.svg 2> sentence
  cmp printed.svg saved.svg
done

# With the usual pens, these seeds give the very bytes that they always have. In the last two, a
# loop misses a noun by little more than 1 mm.
while read -r nested seed sum; do
  test "$("$PROGRAM" --nested "$nested" --seed "$seed" 2> sentence | cksum)" = "$sum"
done <<'END'
0 340 3898307980 400569
2 11 4243046184 648265
10 3 2244147523 2590005
8 279 2646873657 2159428
8 529 3588910044 2104274
END
