#!/usr/bin/env python3
"""Checks that $PROGRAM refuses a PNG whose pixel data is damaged or doesn't fit its header."""
import random
import zlib

from drawings import MAX_SIDE
from plain_png import Header, inflated, png
from tool import pipe

rng = random.Random(1)


def check_forged_stream(header, stream):
    """With right CRCs, damaged data is taken just if zlib takes it."""
    forged = bytearray(stream)
    forged[rng.randrange(rng.choice([40, len(forged)]))] ^= 1 << rng.randrange(8)
    expected = 0 if inflated(forged) == inflated(stream) else 1
    assert pipe(png(header, bytes(forged)), "pack").returncode == expected, forged.hex()


shades = b"".join(bytes([0, *rng.choices(range(9), range(9), k=30)]) for _ in range(20))
for _ in range(300):
    check_forged_stream(Header(30, 20, 8, 0), zlib.compress(shades))

# The largest header over 64 MB of data, and one pixel with 64 MB too much.
zeros = zlib.compress(bytes(1 << 26))
for interlaced in [0, 1]:
    for side, message in [(MAX_SIDE, b"too few"), (1, b"too many")]:
        refused = pipe(png(Header(side, side, 16, 6), zeros, interlaced=interlaced), "pack")
        assert refused.returncode == 1 and message in refused.stderr, refused.stderr
