#!/usr/bin/env python3
"""Checks that every kind of PNG comes back, converts and is stripped as the plain version says."""
import pathlib
import random
import zlib

from drawings import MAX_SIDE, stripes
from plain_png import CHANNELS, DEPTHS, Header, as_netpbm, chunks_and_lines, png, row_of, rows_in, scanlines
from tool import output, succeed

rng = random.Random(1)


def check_round_trip(header, interlaced, has_trns):
    colors = [tuple(rng.randrange(1 << header.depth) for _ in range(CHANNELS[header.color_type]))
              for _ in range(rng.choice([2, 5, 300]))]
    pixels = [rng.choices(colors, k=header.width) for _ in range(header.height)]
    before, after, palette, clear = [(b"gAMA", b"1234")], [(b"tEXt", b"a\0b")], None, None
    if header.color_type == 3:
        palette = rng.randbytes(3 * max(colors)[0] + 3)
        before.append((b"PLTE", palette))
    if has_trns and header.color_type < 4:
        clear = tuple(rng.randbytes(rng.randrange(len(palette) // 3 + 1))) if palette else colors[0]
        before.append((b"tRNS", row_of([clear], 16) if not palette else bytes(clear)))

    deflater = zlib.compressobj(rng.randrange(10), wbits=rng.randint(9, 15), strategy=rng.randrange(5))
    stream = deflater.compress(scanlines(header, pixels, rng.choice, interlaced)) + deflater.flush()
    given = png(header, stream, before + [(b"prVT", b"")], after, interlaced, rng.choice([1, 100, 9999]))
    packed = output(given, "pack")
    chunks, lines = chunks_and_lines(output(packed, "unpack"))
    assert chunks == chunks_and_lines(png(header, stream, before, after))[0], header
    assert rows_in(header, lines) == [row_of(row, header.depth) for row in pixels], header
    assert output(packed, "unpack", "--format", "netpbm") == as_netpbm(header, pixels, palette, clear)

    # Of the ancillary chunks, --strip only keeps a tRNS that some pixel needs.
    is_transparent = lambda pixel: (clear + (255,) * 256)[pixel[0]] < 255 if palette else pixel == clear
    needs_trns = clear is not None and any(is_transparent(pixel) for row in pixels for pixel in row)
    needed = [(name, data) for name, data in before if name[:1].isupper() or name == b"tRNS" and needs_trns]
    bare = png(header, stream, needed, interlaced=interlaced)
    assert output(given, "pack", "--strip") == output(bare, "pack"), header


def check_large(width, height):
    """Files take the paths for several cores."""
    picture = stripes(width, height)
    pathlib.Path("large.fcp").write_bytes(output(picture, "pack"))
    succeed("unpack", "--format", "png", "large.fcp", "large.png")
    succeed("pack", "large.png", "large.fcp")
    _, lines = chunks_and_lines(pathlib.Path("large.png").read_bytes())
    assert len(lines) == (1 + width) * height
    assert output(pathlib.Path("large.fcp").read_bytes(), "unpack", "--format", "netpbm") == picture


for color_type, depths in DEPTHS.items():
    for depth in depths:
        for case in range(8):
            header = Header(rng.randint(1, 40), rng.randint(1, 20), depth, color_type)
            check_round_trip(header, interlaced=case % 2, has_trns=case // 2 % 2)

# These rows are wider than the spans that they're read in.
check_round_trip(Header(16500, 5, 2, 3), interlaced=1, has_trns=True)
check_round_trip(Header(16500, 3, 16, 0), interlaced=0, has_trns=True)

for width, height in [(MAX_SIDE, 1), (1, MAX_SIDE), (4000, 4096)]:
    check_large(width, height)
