"""A slow, plain PNG writer and reader, built on Python's zlib, to check the program's against.

Pixels are a list of rows, each of which is a list of tuples of samples.
"""
import collections
import struct
import zlib

from drawings import netpbm

SIGNATURE = b"\x89PNG\r\n\x1a\n"
CHANNELS = {0: 1, 2: 3, 3: 1, 4: 2, 6: 4}
DEPTHS = {0: [1, 2, 4, 8, 16], 2: [8, 16], 3: [1, 2, 4, 8], 4: [8, 16], 6: [8, 16]}
ADAM7 = [(0, 0, 8, 8), (4, 0, 8, 8), (0, 4, 4, 8), (2, 0, 4, 4), (0, 2, 2, 4), (1, 0, 2, 2), (0, 1, 1, 2)]

Header = collections.namedtuple("Header", "width height depth color_type")


def png(header, stream, before=(), after=(), interlaced=0, idat_size=1 << 30):
    chunks = [(b"IHDR", struct.pack(">IIBBBBB", *header, 0, 0, interlaced)), *before,
              *((b"IDAT", stream[at:at + idat_size]) for at in range(0, len(stream), idat_size)),
              *after, (b"IEND", b"")]
    return SIGNATURE + b"".join(struct.pack(">I", len(data)) + name + data
                                + struct.pack(">I", zlib.crc32(name + data)) for name, data in chunks)


def guess(kind, a, b, c):
    return min(a, b, c, key=lambda n: abs(a + b - c - n)) if kind == 4 else (0, a, b, (a + b) // 2)[kind]


def step_of(header):
    return max(header.depth * CHANNELS[header.color_type] // 8, 1)


def filtered(header, kind, row, above):
    edge = bytes(step_of(header))
    return bytes([kind, *((x - guess(kind, a, b, c)) % 256
                          for x, a, b, c in zip(row, edge + row, above, edge + above))])


def row_of(pixels, depth):
    bits = "".join(format(sample, f"0{depth}b") for pixel in pixels for sample in pixel)
    return (int(bits, 2) << -len(bits) % 8).to_bytes((len(bits) + 7) // 8, "big")


def scanlines(header, pixels, choose, interlaced=0):
    """`choose` picks one of a row's five filtered forms."""
    lines = []
    for left, top, across, down in ADAM7 if interlaced else [(0, 0, 1, 1)]:
        rows = [row_of(row[left::across], header.depth) for row in pixels[top::down] if row[left:]]
        for y, row in enumerate(rows):
            above = rows[y - 1] if y else bytes(len(row))
            lines.append(choose([filtered(header, kind, row, above) for kind in range(5)]))
    return b"".join(lines)


def chunks_and_lines(file):
    """The chunks, with one empty IDAT for all of them, and what those decompress to."""
    assert file.startswith(SIGNATURE)
    chunks, stream, at = [], b"", 8
    while at < len(file):
        end = at + 8 + int.from_bytes(file[at:at + 4], "big")
        name, data = file[at + 4:at + 8], file[at + 8:end]
        assert file[end:end + 4] == struct.pack(">I", zlib.crc32(name + data))
        if name == b"IDAT":
            stream, data = stream + data, b""
        if name != b"IDAT" or chunks[-1][0] != name:
            chunks.append((name, data))
        at = end + 4
    return chunks, inflated(stream)


def inflated(stream):
    """It's None unless these bytes are just one sound stream."""
    inflater = zlib.decompressobj()
    try:
        lines = inflater.decompress(stream)
    except zlib.error:
        return None
    return lines if inflater.eof and not inflater.unused_data else None


def rows_in(header, lines):
    size, step, rows = len(lines) // header.height, step_of(header), []
    above = bytes(step + size)
    for at in range(0, len(lines), size):
        row = bytearray(step)
        for i, byte in enumerate(lines[at + 1:at + size]):
            row.append((byte + guess(lines[at], row[i], above[step + i], above[i])) % 256)
        rows.append(row[step:])
        above = row
    return rows


def as_netpbm(header, pixels, palette, clear):
    """Converts as NOTES.md says under "Choosing a format".

    `clear` is the tRNS color, or a palette's alphas, or None.
    """
    flat, top = [pixel for row in pixels for pixel in row], (1 << header.depth) - 1
    if header.color_type == 3:
        alphas = [()] * 256 if clear is None else [(alpha,) for alpha in clear + (255,) * 256]
        flat, top = [(*palette[3 * i:3 * i + 3], *alphas[i]) for i, in flat], 255
    elif clear:
        flat = [(*pixel, 0 if pixel == clear else top) for pixel in flat]
    return netpbm(header.width, header.height, len(flat[0]), row_of(flat, 16 if top > 255 else 8), top)
