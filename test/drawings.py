"""Draws pictures for the scripts in this folder, and has the parts that bench/pictures.py shares."""
import math
import random

MAX_SIDE = 1 << 24
BAYER = [0, 8, 2, 10, 12, 4, 14, 6, 3, 11, 1, 9, 15, 7, 13, 5]


def pam(width, height, channels, raster, top=255, tuple_type=None):
    header = f"P7\nWIDTH {width}\nHEIGHT {height}\nDEPTH {channels}\nMAXVAL {top}\n"
    if tuple_type:
        header += f"TUPLTYPE {tuple_type}\n"
    return f"{header}ENDHDR\n".encode() + raster


def netpbm(width, height, channels, raster, top=255):
    """A PGM or a PPM file, or a PAM file if there's an alpha channel, in Netpbm's usual spelling."""
    if channels in [2, 4]:
        return pam(width, height, channels, raster, top, "RGB_ALPHA" if channels == 4 else "GRAYSCALE_ALPHA")
    return b"P%d\n%d %d\n%d\n" % (6 if channels == 3 else 5, width, height, top) + raster


def bayer(x, y):
    """A pixel's threshold in a 4x4 ordered dither, from 0 to 15."""
    return BAYER[y % 4 * 4 + x % 4]


def stripes(width, height):
    """Long runs of two grays, which are quick to draw at any size that's a multiple of 1,024 pixels."""
    return netpbm(width, height, 1, (b"\0" * 1000 + b"\1" * 24) * (width * height // 1024))


def bar_chart(side):
    """Bars on a transparent ground that hides two colors. Every other bar has dithered shading."""
    colors = [bytes(c) for c in [(9, 9, 9, 0), (7, 7, 7, 0), (200, 40, 40, 255), (40, 40, 200, 255)]]
    rng = random.Random(1)
    tops = [rng.randrange(side) for _ in range(side // 64)]
    rows = []
    for y in range(side):
        ground = colors[y // 100 % 2]
        shading = b"".join(colors[2 + (16 * y // side + bayer(x, y)) // 16] for x in range(4))
        for bar, top in enumerate(tops):
            fill = ground * 4 if y < top else shading if bar % 2 else colors[2] * 4
            rows.append(fill * 12 + ground * 16)
    return netpbm(side, side, 4, b"".join(rows))


def patchwork(side):
    """Dither, checkers and speckles, so that some checkered regions win their trials and some lose."""
    rng = random.Random(3)
    kinds = [rng.randrange(3) for _ in range(97)]

    def shade(x, y):
        if rng.random() < 0.004:
            return rng.randrange(6)
        kind = kinds[(x // 40 + 31 * (y // 56)) % 97]
        dither = ((x + y) // 9 % 80 + bayer(x, y)) // 16
        return (dither, (x + y) % 2, x // 50 % 3)[kind]

    return netpbm(side, side, 1, bytes(shade(x, y) for y in range(side) for x in range(side)))


def line_chart(width, height):
    """A curve over shaded bars and a grid, as rows of RGB tuples."""
    def color(x, y):
        if abs(y - 100 - 60 * math.sin(x / 30)) < 1.5:
            return (200, 0, 0)
        if x % 40 < 28 and y > x // 40 * 67 % 180:
            return (40, 90, 100 + y // 2)
        return (200, 200, 200) if x % 50 == 0 or y % 25 == 0 else (255, 255, 255)

    return [[color(x, y) for x in range(width)] for y in range(height)]


def sprite_sheet(rng, color_size, weights):
    """192x128 pixels of six random tiles, as rows of tuples. Each weight is for one color."""
    colors = [tuple(rng.randbytes(color_size)) for _ in weights]
    tiles = [[rng.choices(colors, weights, k=16) for _ in range(16)] for _ in range(6)]
    bands = [rng.choices(tiles, k=12) for _ in range(8)]
    return [[pixel for tile in band for pixel in tile[y]] for band in bands for y in range(16)]
