"""Draws the pictures that bench/run.py times. Each function returns a Netpbm file's bytes."""
import math
import pathlib
import random
import sys

sys.path.append(str(pathlib.Path(__file__).resolve().parent.parent / "test"))
from drawings import bayer, netpbm, stripes


def rgba(side, numbers, colors):
    colors = [bytes(color) for color in colors]
    return netpbm(side, side, 4, b"".join(b"".join(map(colors.__getitem__, row)) for row in numbers))


def opaque(rng, count):
    return [(*rng.randbytes(3), 255) for _ in range(count)]


def glyph(rng, levels):
    """A few smooth-edged strokes in 10x14 pixels, as how much ink each pixel has."""
    ends = [(rng.choice([2, 4.6, 7.3]), rng.choice([2, 6.7, 11.4])) for _ in range(4)]
    points = [(ax + (bx - ax) * t / 20, ay + (by - ay) * t / 20)
              for (ax, ay), (bx, by) in zip(ends, ends[1:]) for t in range(21)]
    ink = lambda at: min(max(1.4 - min(math.dist(at, point) for point in points), 0), 1)
    return [[round(ink((x, y)) * (levels - 1)) for x in range(10)] for y in range(14)]


def diagram(side=8192):
    """Flat boxes, lines and smooth-edged text, in about 360 colors."""
    rng, levels, black = random.Random(1), 16, 15
    colors = [(*(c * (levels - 1 - ink) // (levels - 1) for c in fill[:3]), 255)
              for fill in [(255, 255, 255, 255)] + opaque(rng, 23) for ink in range(levels)]
    font = [glyph(rng, levels) for _ in range(60)] + [[[0] * 10] * 14] * 10
    rows = [[0] * side for _ in range(side)]
    for _ in range(side // 16):
        x, y, (dx, dy) = rng.randrange(side), rng.randrange(side), rng.choice([(1, 0), (0, 1), (1, 1)])
        for step in range(min(rng.randrange(side // 4), side - max(x, y))):
            rows[y + dy * step][x + dx * step] = black
    for top in range(0, side, 256):
        for left in range(0, side, 512):
            width, height = rng.randrange(200, 460), rng.randrange(90, 220)
            x, y = left + rng.randrange(512 - width), top + rng.randrange(256 - height)
            fill = levels * rng.randrange(1, 24)
            for dy in range(height):
                inside = fill if 2 <= dy < height - 2 else black
                rows[y + dy][x:x + width] = [black] * 2 + [inside] * (width - 4) + [black] * 2
            for line in range(y + 12, y + height - 26, 28):
                text = rng.choices(font, k=rng.randrange(6, width // 10 - 2))
                for dy in range(14):
                    inked = [fill + ink for letter in text for ink in letter[dy]]
                    rows[line + dy][x + 12:x + 12 + len(inked)] = inked
    return rgba(side, rows, colors)


def tile_map(side=4096):
    """Fifty textured tiles in 32 colors, and sprites whose transparent pixels hide four colors."""
    rng = random.Random(2)
    colors = opaque(rng, 28) + [(*rng.randbytes(3), 0) for _ in range(4)]

    def texture():
        shades = rng.sample(range(28), 4)
        return [rng.choices(shades, [10, 3, 2, 1], k=16) for _ in range(16)]

    tiles = [texture() for _ in range(50)]
    sprites = [[[shade if math.dist((x, y), (7.5, 7.5)) < 6.5 else 28 + n % 4
                 for x, shade in enumerate(row)] for y, row in enumerate(texture())] for n in range(12)]
    rows, above = [], rng.choices(tiles, k=side // 16)
    for _ in range(side // 16):
        for i in range(len(above)):
            above[i] = rng.choice([above[i], above[i - 1], rng.choice(tiles)])
        shown = [rng.choice(sprites) if rng.random() < 0.05 else tile for tile in above]
        rows += [[shade for tile in shown for shade in tile[y]] for y in range(16)]
    return rgba(side, rows, colors)


def dither(side=4096):
    """Rolling shades of 16 colors, in 4x4 ordered dither and, in every third block, in checkers."""
    across = [60 * math.sin(x / 310) for x in range(side)]
    slanted = [35 * math.sin(d / 170) for d in range(2 * side)]
    rows = []
    for y in range(side):
        base = 120 + 24 * math.cos(y / 230)
        limits = [bayer(x, y) if (x // 256 + y // 256) % 3 else 4 + (x + y) % 2 * 8
                  for x in range(side)]
        rows.append([int(base + a + s + limit) >> 4 for a, s, limit in zip(across, slanted[y:], limits)])
    return rgba(side, rows, opaque(random.Random(3), 16))


def tiny():
    return netpbm(2, 2, 3, b"redskyskyred")


def noise():
    return netpbm(1000, 1000, 3, random.Random(4).randbytes(3_000_000))


def tall():
    return stripes(1, 1 << 22)


def wide():
    return stripes(1 << 22, 1)


LOAD = [diagram, tile_map, dither]
UNUSUAL = [tiny, noise, tall, wide]
