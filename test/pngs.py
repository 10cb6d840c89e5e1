#!/usr/bin/env python3
"""Checks $PROGRAM's PNG files against a reader and a writer that are built on Python's zlib."""
import collections
import math
import pathlib
import random
import struct
import zlib

from drawings import MAX_SIDE, netpbm, stripes
from tool import output, pipe, succeed

SIGNATURE = b"\x89PNG\r\n\x1a\n"
CHANNELS = {0: 1, 2: 3, 3: 1, 4: 2, 6: 4}
DEPTHS = {0: [1, 2, 4, 8, 16], 2: [8, 16], 3: [1, 2, 4, 8], 4: [8, 16], 6: [8, 16]}
ADAM7 = [(0, 0, 8, 8), (4, 0, 8, 8), (0, 4, 4, 8), (2, 0, 4, 4), (0, 2, 2, 4), (1, 0, 2, 2), (0, 1, 1, 2)]

Header = collections.namedtuple("Header", "width height depth color_type")
rng = random.Random(1)


def png(header, stream, before=(), after=(), interlaced=0, idat_size=1 << 30):
    chunks = [(b"IHDR", struct.pack(">IIBBBBB", *header, 0, 0, interlaced)), *before,
              *((b"IDAT", stream[at:at + idat_size]) for at in range(0, len(stream), idat_size)),
              *after, (b"IEND", b"")]
    return SIGNATURE + b"".join(struct.pack(">I", len(data)) + name + data
                                + struct.pack(">I", zlib.crc32(name + data)) for name, data in chunks)


def guess(kind, a, b, c):
    return min(a, b, c, key=lambda n: abs(a + b - c - n)) if kind == 4 else (0, a, b, (a + b) // 2)[kind]


def step_of(header):
    return max(header.depth * CHANNELS[header.color_type] // 8, 1)


def filtered(header, kind, row, above):
    edge = bytes(step_of(header))
    return bytes([kind, *((x - guess(kind, a, b, c)) % 256
                          for x, a, b, c in zip(row, edge + row, above, edge + above))])


def row_of(pixels, depth):
    bits = "".join(format(sample, f"0{depth}b") for pixel in pixels for sample in pixel)
    return (int(bits, 2) << -len(bits) % 8).to_bytes((len(bits) + 7) // 8, "big")


def scanlines(header, pixels, choose, interlaced=0):
    """`choose` picks one of a row's five filtered forms."""
    lines = []
    for left, top, across, down in ADAM7 if interlaced else [(0, 0, 1, 1)]:
        rows = [row_of(row[left::across], header.depth) for row in pixels[top::down] if row[left:]]
        for y, row in enumerate(rows):
            above = rows[y - 1] if y else bytes(len(row))
            lines.append(choose([filtered(header, kind, row, above) for kind in range(5)]))
    return b"".join(lines)


def chunks_and_lines(file):
    """The chunks, with one empty IDAT for all of them, and what those decompress to."""
    assert file.startswith(SIGNATURE)
    chunks, stream, at = [], b"", 8
    while at < len(file):
        end = at + 8 + int.from_bytes(file[at:at + 4], "big")
        name, data = file[at + 4:at + 8], file[at + 8:end]
        assert file[end:end + 4] == struct.pack(">I", zlib.crc32(name + data))
        if name == b"IDAT":
            stream, data = stream + data, b""
        if name != b"IDAT" or chunks[-1][0] != name:
            chunks.append((name, data))
        at = end + 4
    return chunks, inflated(stream)


def inflated(stream):
    """It's None unless these bytes are just one sound stream."""
    inflater = zlib.decompressobj()
    try:
        lines = inflater.decompress(stream)
    except zlib.error:
        return None
    return lines if inflater.eof and not inflater.unused_data else None


def rows_in(header, lines):
    size, step, rows = len(lines) // header.height, step_of(header), []
    above = bytes(step + size)
    for at in range(0, len(lines), size):
        row = bytearray(step)
        for i, byte in enumerate(lines[at + 1:at + size]):
            row.append((byte + guess(lines[at], row[i], above[step + i], above[i])) % 256)
        rows.append(row[step:])
        above = row
    return rows


def as_netpbm(header, pixels, palette, clear):
    """Converts as NOTES.md says under "Choosing a format".

    `clear` is the tRNS color, or a palette's alphas, or None.
    """
    flat, top = [pixel for row in pixels for pixel in row], (1 << header.depth) - 1
    if header.color_type == 3:
        alphas = [()] * 256 if clear is None else [(alpha,) for alpha in clear + (255,) * 256]
        flat, top = [(*palette[3 * i:3 * i + 3], *alphas[i]) for i, in flat], 255
    elif clear:
        flat = [(*pixel, 0 if pixel == clear else top) for pixel in flat]
    return netpbm(header.width, header.height, len(flat[0]), row_of(flat, 16 if top > 255 else 8), top)


def check_round_trip(header, interlaced, has_trns):
    colors = [tuple(rng.randrange(1 << header.depth) for _ in range(CHANNELS[header.color_type]))
              for _ in range(rng.choice([2, 5, 300]))]
    pixels = [rng.choices(colors, k=header.width) for _ in range(header.height)]
    before, after, palette, clear = [(b"gAMA", b"1234")], [(b"tEXt", b"a\0b")], None, None
    if header.color_type == 3:
        palette = rng.randbytes(3 * max(colors)[0] + 3)
        before.append((b"PLTE", palette))
    if has_trns and header.color_type < 4:
        clear = tuple(rng.randbytes(rng.randrange(len(palette) // 3 + 1))) if palette else colors[0]
        before.append((b"tRNS", row_of([clear], 16) if not palette else bytes(clear)))

    deflater = zlib.compressobj(rng.randrange(10), wbits=rng.randint(9, 15), strategy=rng.randrange(5))
    stream = deflater.compress(scanlines(header, pixels, rng.choice, interlaced)) + deflater.flush()
    given = png(header, stream, before + [(b"prVT", b"")], after, interlaced, rng.choice([1, 100, 9999]))
    packed = output(given, "pack")
    chunks, lines = chunks_and_lines(output(packed, "unpack"))
    assert chunks == chunks_and_lines(png(header, stream, before, after))[0], header
    assert rows_in(header, lines) == [row_of(row, header.depth) for row in pixels], header
    assert output(packed, "unpack", "--format", "netpbm") == as_netpbm(header, pixels, palette, clear)

    # Of the ancillary chunks, --strip only keeps a tRNS that some pixel needs.
    is_transparent = lambda pixel: (clear + (255,) * 256)[pixel[0]] < 255 if palette else pixel == clear
    needs_trns = clear is not None and any(is_transparent(pixel) for row in pixels for pixel in row)
    needed = [(name, data) for name, data in before if name[:1].isupper() or name == b"tRNS" and needs_trns]
    bare = png(header, stream, needed, interlaced=interlaced)
    assert output(given, "pack", "--strip") == output(bare, "pack"), header


def check_forged_stream(header, stream):
    """With right CRCs, damaged data is taken just if zlib takes it."""
    forged = bytearray(stream)
    forged[rng.randrange(rng.choice([40, len(forged)]))] ^= 1 << rng.randrange(8)
    expected = 0 if inflated(forged) == inflated(stream) else 1
    assert pipe(png(header, bytes(forged)), "pack").returncode == expected, forged.hex()


def check_sizes(name, header, pixels):
    """Usual writers use no filter, or the one that leaves the least."""
    least = lambda forms: min(forms, key=lambda form: sum(min(n, 256 - n) for n in form[1:]))
    usual = min((png(header, zlib.compress(scanlines(header, pixels, choose), 9))
                 for choose in [least, lambda forms: forms[0]]), key=len)
    packed = output(usual, "pack")
    assert len(packed) <= len(output(as_netpbm(header, pixels, None, None), "pack")) + 16, name
    size = len(output(packed, "unpack"))
    assert size <= len(usual) * 4 // 3, f"{name} takes {size} bytes, against {len(usual)}"


def chart(x, y):
    if abs(y - 100 - 60 * math.sin(x / 30)) < 1.5:
        return (200, 0, 0)
    if x % 40 < 28 and y > x // 40 * 67 % 180:
        return (40, 90, 100 + y // 2)
    return (200, 200, 200) if x % 50 == 0 or y % 25 == 0 else (255, 255, 255)


def sprite_sheet(color_size, weights):
    colors = [tuple(rng.randbytes(color_size)) for _ in weights]
    tiles = [[rng.choices(colors, weights, k=16) for _ in range(16)] for _ in range(6)]
    bands = [rng.choices(tiles, k=12) for _ in range(8)]
    return [[pixel for tile in band for pixel in tile[y]] for band in bands for y in range(16)]


def check_large(width, height):
    """Files take the paths for several cores."""
    picture = stripes(width, height)
    pathlib.Path("large.fcp").write_bytes(output(picture, "pack"))
    succeed("unpack", "--format", "png", "large.fcp", "large.png")
    succeed("pack", "large.png", "large.fcp")
    _, lines = chunks_and_lines(pathlib.Path("large.png").read_bytes())
    assert len(lines) == (1 + width) * height
    assert output(pathlib.Path("large.fcp").read_bytes(), "unpack", "--format", "netpbm") == picture


for color_type, depths in DEPTHS.items():
    for depth in depths:
        for case in range(8):
            header = Header(rng.randint(1, 40), rng.randint(1, 20), depth, color_type)
            check_round_trip(header, interlaced=case % 2, has_trns=case // 2 % 2)

# These rows are wider than the spans that they're read in.
check_round_trip(Header(16500, 5, 2, 3), interlaced=1, has_trns=True)
check_round_trip(Header(16500, 3, 16, 0), interlaced=0, has_trns=True)

shades = b"".join(bytes([0, *rng.choices(range(9), range(9), k=30)]) for _ in range(20))
for _ in range(300):
    check_forged_stream(Header(30, 20, 8, 0), zlib.compress(shades))

check_sizes("a chart", Header(320, 200, 8, 2), [[chart(x, y) for x in range(320)] for y in range(200)])
check_sizes("a gray chart", Header(640, 200, 8, 0), [[chart(x, y)[1:2] for x in range(640)] for y in range(200)])
check_sizes("a sprite sheet", Header(192, 128, 8, 6), sprite_sheet(4, range(12)))

# The fewer the colors, the more places look alike at first, and the further it is to the right one.
for color_type in [0, 2, 6]:
    for weights in [[1, 1], [1, 1, 1, 1], [20, 1, 1]]:
        check_sizes(f"a sheet of type {color_type} in {weights}", Header(192, 128, 8, color_type),
                    sprite_sheet(CHANNELS[color_type], weights))

for width, height in [(MAX_SIDE, 1), (1, MAX_SIDE), (4000, 4096)]:
    check_large(width, height)

# The largest header over 64 MB of data, and one pixel with 64 MB too much.
zeros = zlib.compress(bytes(1 << 26))
for interlaced in [0, 1]:
    for side, message in [(MAX_SIDE, b"too few"), (1, b"too many")]:
        refused = pipe(png(Header(side, side, 16, 6), zeros, interlaced=interlaced), "pack")
        assert refused.returncode == 1 and message in refused.stderr, refused.stderr
