#!/usr/bin/env python3
"""Checks that $PROGRAM writes a PNG in at most twice the time of the two usual steps: unpacking to
Netpbm, and compressing the rows with zlib's defaults on one core.

Other scripts share the cores with this one, so it measures processor time. A PNG's three attempts
run side by side, which allows three times as much of that. With --full, which slow/speed.sh gives,
the pictures are larger and it goes by the clock.

It needs an optimized build, so give `stet test --scripts` the flag --thorough, as the gate does.
"""
import math
import random
import resource
import sys
import time
import zlib

from drawings import pam
from tool import succeed

IS_FULL = sys.argv[1:] == ["--full"]
SIDE, LIMIT = (4096, 2) if IS_FULL else (1024, 2 * 3)
GREENS = [b"\x0f\x38\x0f\xff", b"\x30\x62\x30\xff", b"\x8b\xac\x0f\xff", b"\x9b\xbc\x0f\xff"]
rng = random.Random(1)


def clock():
    if IS_FULL:
        return time.monotonic()
    return time.process_time() + sum(resource.getrusage(resource.RUSAGE_CHILDREN)[:2])


def timed(work):
    start = clock()
    work()
    return clock() - start


def unpack(format):
    succeed("unpack", "--format", format, "packed", "out")


def check(name, rows, color_size):
    depth, top = (color_size, 255) if color_size <= 4 else (color_size // 2, 65535)
    picture = pam(len(rows[0]) // color_size, len(rows), depth, b"".join(rows), top)
    succeed("pack", "-", "packed", input=picture)

    # A usual writer filters away a row that repeats the one above.
    lines = b"".join(b"\2" + bytes(len(row)) if row == above else b"\0" + row
                     for above, row in zip([b""] + rows, rows))

    # A busy machine can slow any one run.
    for _ in range(3):
        usual = timed(lambda: unpack("netpbm")) + timed(lambda: zlib.compress(lines))
        taken = timed(lambda: unpack("png"))
        print(f"{name}: {taken:.2f} s, against {usual:.2f} s")
        if taken <= LIMIT * usual:
            return
    raise AssertionError(f"{name} took {taken / usual:.1f} times as long as the usual steps")


def dither(side):
    """Rolling shades, in Floyd and Steinberg's black and white."""
    rows, errors = [], [0] * (side + 2)
    for y in range(side):
        row, below = [], [0] * (side + 2)
        for x in range(side):
            shade = 0.5 + 0.3 * math.sin(x / 310) + 0.2 * math.cos(y / 230) + errors[x + 1]
            error = (shade - (shade > 0.5)) / 16
            errors[x + 2] += 7 * error
            below[x:x + 3] = below[x] + 3 * error, below[x + 1] + 5 * error, error
            row.append(b"\xff\xff\xff\xff" if shade > 0.5 else b"\0\0\0\xff")
        rows.append(b"".join(row))
        errors = below
    return rows


def grain(width, height, color_size, color_count, density):
    """A flat ground, where about this share of the pixels are drawn at random from the colors."""
    drawn = round(256 * density)
    numbers = bytes(byte % color_count if byte < drawn else 0 for byte in range(256))
    pixels, raster = rng.randbytes(width * height).translate(numbers), bytearray(width * height * color_size)
    for i in range(color_size):
        raster[i::color_size] = pixels.translate(rng.randbytes(256))
    return rows_of(raster, height)


def rows_of(raster, height):
    size = len(raster) // height
    return [bytes(raster[at:at + size]) for at in range(0, len(raster), size)]


side = 8192 if IS_FULL else SIDE
check("four greens", [b"".join(rng.choices(GREENS, k=side)) for _ in range(side)], 4)
check("dither", dither(2048 if IS_FULL else SIDE), 4)

# Every kind of texture, from flat to noise. The slow one may be an attempt that isn't kept, as in the
# last, where only filtered rows repeat within zlib's reach.
for size in [1, 3, 4, 8]:
    height = 4 * SIDE // size
    for count, density in [(1, 0), (2, 1 / 32), (3, 1 / 4), (2, 1), (4, 1), (16, 1)]:
        check(f"{count} colors of {size} bytes at {density}", grain(SIDE, height, size, count, density), size)
    check(f"noise of {size} bytes", rows_of(rng.randbytes(SIDE * height * size), height), size)
    for count in [4, 256]:
        stripes = grain(40_000 // size, 1, size, count, 1) * (SIDE * SIDE // 2500)
        check(f"wide stripes in {count} colors of {size} bytes", stripes, size)
