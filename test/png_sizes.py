#!/usr/bin/env python3
"""Checks that charts and sprite sheets pack as small as from Netpbm, and come back as small PNGs."""
import random
import zlib

from drawings import line_chart, sprite_sheet
from plain_png import CHANNELS, Header, as_netpbm, png, scanlines
from tool import output

rng = random.Random(1)


def check_sizes(name, header, pixels):
    """Usual writers use no filter, or the one that leaves the least."""
    least = lambda forms: min(forms, key=lambda form: sum(min(n, 256 - n) for n in form[1:]))
    usual = min((png(header, zlib.compress(scanlines(header, pixels, choose), 9))
                 for choose in [least, lambda forms: forms[0]]), key=len)
    packed = output(usual, "pack")
    assert len(packed) <= len(output(as_netpbm(header, pixels, None, None), "pack")) + 16, name
    size = len(output(packed, "unpack"))
    assert size <= len(usual) * 4 // 3, f"{name} takes {size} bytes, against {len(usual)}"


check_sizes("a chart", Header(320, 200, 8, 2), line_chart(320, 200))
check_sizes("a gray chart", Header(640, 200, 8, 0),
            [[pixel[1:2] for pixel in row] for row in line_chart(640, 200)])
check_sizes("a sprite sheet", Header(192, 128, 8, 6), sprite_sheet(rng, 4, range(12)))

# The fewer the colors, the more places look alike at first, and the further it is to the right one.
for color_type in [0, 2, 6]:
    for weights in [[1, 1], [1, 1, 1, 1], [20, 1, 1]]:
        check_sizes(f"a sheet of type {color_type} in {weights}", Header(192, 128, 8, color_type),
                    sprite_sheet(rng, CHANNELS[color_type], weights))
