#!/usr/bin/env python3
"""Looks at pictures of the page, to check that the highlight can be seen, and in the right color.
The same goes for a picked cell, which mustn't hide a highlight.

A page test can read the SVG, but not what the style sheets and the order of painting make of it.
So this has `stet eval` set up each scene and take a screenshot, and then reads the pixels.
"""

import colorsys
import json
import math
import random
import statistics
import struct
import subprocess
import sys
import zlib
from concurrent.futures import ProcessPoolExecutor
from pathlib import Path

PIXEL_RATIO = 2

# The cell that's furthest off center in each linkage, counting from 0. In the first two scenes
# these cells are in the clear, so that their halos can be measured too.
TIGHTEST = {"legs": 2, "frank": 9, "fifi": 2, "bean": 4}


class Picture:
    """The pixels of a screenshot, which is an 8-bit PNG that isn't interlaced."""

    def __init__(self, path):
        data, at, packed = path.read_bytes(), 8, b""
        width, height, _, kind = struct.unpack(">IIBB", data[16:26])
        while at < len(data):
            size, name = struct.unpack(">I4s", data[at : at + 8])
            if name == b"IDAT":
                packed += data[at + 8 : at + 8 + size]
            at += size + 12

        self.depth = {2: 3, 6: 4}[kind]
        filtered, stride = zlib.decompress(packed), 1 + width * self.depth
        self.rows, above = [], bytes(stride - 1)
        for start in range(0, height * stride, stride):
            above = self.unfilter(filtered[start], filtered[start + 1 : start + stride], above)
            self.rows.append(above)

    def unfilter(self, method, line, above):
        if method == 2:
            return bytes((change + up) & 255 for change, up in zip(line, above))
        row, above = bytearray(self.depth), bytes(self.depth) + above
        for at, change in enumerate(line):
            left, up, corner = row[at], above[at + self.depth], above[at]
            if method == 4:
                guess = min(left, up, corner, key=lambda near: abs(left + up - corner - near))
            else:
                guess = (0, left, up, (left + up) // 2)[method]
            row.append((change + guess) & 255)
        return bytes(row[self.depth :])

    def color_at(self, place):
        start = int(place.real * PIXEL_RATIO) * self.depth
        return self.rows[int(place.imag * PIXEL_RATIO)][start : start + 3]

    def paint_at(self, place):
        hue, saturation, value = colorsys.rgb_to_hsv(*self.color_at(place))
        is_vivid = saturation > 0.6 and value > 180
        if is_vivid and 38 <= hue * 360 <= 54:
            return "gold"
        if is_vivid and value > 235 and 305 <= hue * 360 <= 325:
            return "pink"
        return "red" if is_vivid and not 12 < hue * 360 < 348 else "plain"


def look_at(name, design, steps):
    """Returns a scene's picture, and each drawing's cells. A place is x + yj, on the screen."""
    line = f"""
        tab = open_blank_tab(); tab.resize(1280, 800, pixel_ratio: {PIXEL_RATIO}.0); tab.visit("/");
        tab.store(:local, "design", `{json.dumps(design)}`); tab.reload(); {steps};
        tab.screenshot("{name}"); strips_on_screen(tab)
    """
    command = ["stet", "eval", "--json", "--for", "5m", "site/src/drawing.tests"]
    one_line = " ".join(line.split())
    printed = subprocess.run([*command, one_line], stdout=subprocess.PIPE, text=True).stdout
    [outcome] = json.loads(printed)["lines"]
    assert outcome["outcome"] == "ran", printed

    drawings = {}
    for drawing in json.loads(outcome["cases"][0]["results"][0]).split(";"):
        part, *numbers = drawing.split()
        ends = [complex(float(x), float(y)) for x, y in zip(numbers[::2], numbers[1::2])]
        strips = list(zip(ends[::2], ends[1::2]))
        drawings[part] = list(zip(strips[: len(strips) // 2], strips[len(strips) // 2 :]))
    return Picture(Path(f"tmp/screenshots/{name}.png")), drawings


def paints_of(picture, cell):
    """The paint on each of a cell's four arms, clear of its rivets and its slots."""
    return [picture.paint_at(a + (b - a) * share) for a, b in cell for share in (0.22, 0.78)]


def around(cell, radius):
    """Places on a circle about a cell. The radius is a share of a strip's length."""
    center, length = sum(sum(strip) for strip in cell) / 4, abs(cell[0][1] - cell[0][0])
    return [center + radius * length * math.e ** (1j * math.radians(d)) for d in range(360)]


def is_clear_of(cells, place):
    """Whether a place is more than a strip's width from every strip."""
    shares = [(place - a) / (b - a) for cell in cells for a, b in cell]
    return all(abs(share - min(max(share.real, 0), 1)) > 0.1 for share in shares)


def has_glow(picture, cells, tightest):
    """Whether the street is less blue just inside the halo's edge than just outside it."""
    rays = zip(around(cells[tightest], 0.36), around(cells[tightest], 0.45))
    dimming = [
        picture.color_at(outside)[2] - picture.color_at(inside)[2]
        for inside, outside in rays
        if is_clear_of(cells, inside) and is_clear_of(cells, outside)
    ]
    return statistics.median(dimming) > 20


def has_red_ring(picture, cell):
    circles = [around(cell, radius / 100) for radius in range(52, 61)]
    return sum(any(picture.paint_at(p) == "red" for p in ray) for ray in zip(*circles)) > 120


def faults_in(name, paint, design, steps):
    picture, drawings = look_at(name, design, steps)
    if paints_of(picture, drawings["close-up"][0]) != [paint] * 4:
        yield f"{name}: the close-up isn't {paint}"
    for part, tightest in TIGHTEST.items():
        cells = drawings[part]
        if paints_of(picture, cells[tightest]) != [paint] * 4:
            yield f"{name}: the tightest cell in #{part} is {paints_of(picture, cells[tightest])}"
        if has_red_ring(picture, cells[tightest]) != (paint == "red"):
            yield f"{name}: #{part} should have a red ring at its limit, and only then"
        if paint == "gold" and not has_glow(picture, cells, tightest):
            yield f"{name}: the tightest cell in #{part} has no halo"

    # A leash's highlight can cross another leash, but none crosses the legs in these scenes.
    for index, cell in enumerate(drawings["legs"]):
        if index != TIGHTEST["legs"] and paints_of(picture, cell) != ["plain"] * 4:
            yield f"{name}: cell {index + 1} in #legs looks highlighted too"


def hidden_in(name, design, steps):
    """Finds highlights that are mostly out of sight. Rivets, edges and pins cover some of each."""
    picture, drawings = look_at(name, design, steps)
    for part in TIGHTEST:
        offsets = [abs(notch) for notch in design[part]]
        cell = drawings[part][offsets.index(max(offsets))]
        paints = [picture.paint_at(a + (b - a) * step / 50) for a, b in cell for step in range(50)]
        if paints.count("plain") > 60:
            yield f"{name}: only {100 - paints.count('plain')}% of the highlight in #{part} shows"


def faults_in_pick(name, part, index, rim, design, steps):
    """`rim` is the color that's to show around the picked cell, if that's the tightest one."""
    picture, drawings = look_at(name, design, f'{steps}; tab.focus("Rivet {index + 1}")')
    for drawing, cell in (("close-up", drawings["close-up"][0]), (part, drawings[part][index])):
        # Rivets, pins and the other strip's edge cover some of each.
        if any(share_of(picture, [strip], "pink", [-0.03, 0, 0.03]) < 0.4 for strip in cell):
            yield f"{name}: a picked strip in the {drawing} drawing isn't pink"

    offsets = [abs(notch) for notch in design[part]]
    tightest = drawings[part][offsets.index(max(offsets))]
    if rim:
        showing = share_of(picture, tightest, rim, [-0.085, 0.085])
    else:
        showing = sum(share_of(picture, tightest, paint, [0]) for paint in ("gold", "red"))
    if showing < 0.4:
        yield f"{name}: only {showing:.0%} of the highlight shows"


def share_of(picture, strips, paint, offsets):
    """How much of the strips' length has this paint, at any of these offsets to the side."""
    return statistics.mean(
        any(picture.paint_at(a + (b - a) * complex(step / 50, aside)) == paint for aside in offsets)
        for a, b in strips
        for step in range(50)
    )


def design_with(**cell_counts):
    design = {part: [0] * count for part, count in cell_counts.items()}
    for part, tightest in TIGHTEST.items():
        design[part][tightest] = 1
    return design | {"play": 0}


def random_scene(seed):
    """Four linkages that curl any way, each with one tightest cell, and a pose for him."""
    rng, design = random.Random(seed), {"play": 0}
    for part in TIGHTEST:
        curl = rng.randint(-7, 7)
        design[part] = [curl] * rng.randint(2, 10)
        design[part][rng.randrange(len(design[part]))] = abs(curl) + 1
    squeeze = f'tab.type("Squeeze the handles", "{rng.choice([0, 10, 40, 100])}")'
    bow = rng.choice(["", 'tab.click("Bow");'])
    steps = f"tab.set_frame_rate(10); {squeeze}; wait(2s); {bow} wait(1s)"
    return hidden_in, f"highlight-random-{seed}", design, steps


STOCK = design_with(legs=14, frank=14, fifi=13, bean=8)
FLAT = 'tab.set_frame_rate(10); tab.click("Dogs tug"); tab.click("Fold flat"); wait(2s)'
UP = 'tab.set_frame_rate(10); tab.click("Shoot up"); wait(2s)'

SCENES = [
    (
        faults_in,
        "highlight-with-room",
        "gold",
        design_with(legs=6, frank=14, fifi=13, bean=9),
        'tab.type("Squeeze the handles", "10"); wait(1.2s)',
    ),
    (
        faults_in,
        "highlight-at-limit",
        "red",
        design_with(legs=6, frank=12, fifi=9, bean=6),
        'tab.click("Dogs tug"); tab.click("Shoot up"); wait(8s)',
    ),
    (
        hidden_in,
        "highlight-behind-him",
        design_with(legs=6, frank=14, fifi=13, bean=8),
        'tab.click("Dogs tug"); wait(1s); tab.click("Fold flat"); wait(2s)',
    ),
    *map(random_scene, range(5)),
    (faults_in_pick, "picked-in-stack", "legs", 3, None, STOCK, FLAT),
    (faults_in_pick, "picked-with-room", "legs", 2, "gold", STOCK, FLAT),
    (faults_in_pick, "picked-at-limit", "legs", 2, "red", STOCK | {"legs": [0, 0, 1, 0]}, UP),
    (faults_in_pick, "picked-in-coil", "legs", 1, None, STOCK | {"legs": [11] * 13 + [12]}, UP),
    (faults_in_pick, "picked-behind-dog", "frank", 13, None, STOCK, f'{FLAT}; tab.click("Frank")'),
]


def check(scene):
    find_faults, *arguments = scene
    return list(find_faults(*arguments))


if __name__ == "__main__":
    with ProcessPoolExecutor(max_workers=4) as pool:
        faults = [fault for found in pool.map(check, SCENES) for fault in found]
    sys.exit("\n".join(faults) + "\nThe pictures are in tmp/screenshots." if faults else 0)
