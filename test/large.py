#!/usr/bin/env python3
"""Runs large and extreme pictures through the built program, $PROGRAM."""
import concurrent.futures
import os
import pathlib
import random
import subprocess
import time
import zlib

PROGRAM = os.environ["PROGRAM"]
MAX_SIDE = 1 << 24
BAYER = [0, 8, 2, 10, 12, 4, 14, 6, 3, 11, 1, 9, 15, 7, 13, 5]


def run(command, data):
    start = time.monotonic()
    done = subprocess.run([PROGRAM, command, "-", "-"], input=data, capture_output=True)
    return done, time.monotonic() - start


def run_on_files(command, data):
    """Unlike a pipe, a large file is read on all cores, and written while another core decodes."""
    source, target = pathlib.Path("large.in"), pathlib.Path("large.out")
    source.write_bytes(data)
    subprocess.run([PROGRAM, command, source, target], check=True)
    return target.read_bytes()


def check(name, picture, max_size):
    packed, pack_time = run("pack", picture)
    assert packed.returncode == 0, (name, packed.stderr)
    unpacked, unpack_time = run("unpack", packed.stdout)
    assert unpacked.returncode == 0, (name, unpacked.stderr)
    assert unpacked.stdout == picture, f"{name} didn't come back"
    assert run_on_files("pack", picture) == packed.stdout, f"{name} packs differently from a file"
    assert run_on_files("unpack", packed.stdout) == picture, f"{name} didn't come back in a file"
    size = len(packed.stdout)
    print(f"{name}: {len(picture)} to {size} bytes, {pack_time:.2f} s, and {unpack_time:.2f} s back")
    assert size <= max_size, f"{name} should pack into {max_size} bytes"
    return packed.stdout


def chart(side):
    """Bars on a transparent ground that hides two colors. Every other bar has dithered shading."""
    colors = [bytes(c) for c in [(9, 9, 9, 0), (7, 7, 7, 0), (200, 40, 40, 255), (40, 40, 200, 255)]]
    rng = random.Random(1)
    tops = [rng.randrange(side) for _ in range(side // 64)]
    rows = []
    for y in range(side):
        ground = colors[y // 100 % 2]
        shading = b"".join(colors[2 + (16 * y // side + BAYER[y % 4 * 4 + x]) // 16] for x in range(4))
        for bar, top in enumerate(tops):
            fill = ground * 4 if y < top else shading if bar % 2 else colors[2] * 4
            rows.append(fill * 12 + ground * 16)
    header = f"P7\nWIDTH {side}\nHEIGHT {side}\nDEPTH 4\nMAXVAL 255\nTUPLTYPE RGB_ALPHA\nENDHDR\n"
    return header.encode() + b"".join(rows)


def patchwork(side):
    """Dither, checkers and speckles, so that some checkered regions win their trials and some lose."""
    rng = random.Random(3)
    kinds = [rng.randrange(3) for _ in range(97)]

    def shade(x, y):
        if rng.random() < 0.004:
            return rng.randrange(6)
        kind = kinds[(x // 40 + 31 * (y // 56)) % 97]
        dither = ((x + y) // 9 % 80 + BAYER[y % 4 * 4 + x % 4]) // 16
        return (dither, (x + y) % 2, x // 50 % 3)[kind]

    pixels = bytes(shade(x, y) for y in range(side) for x in range(side))
    return b"P5\n%d %d\n255\n" % (side, side) + pixels


check("a chart of 4096x4096", chart(4096), 3_000)

# Only the built program runs its jobs on real threads, where no proof follows them. Several runs at
# once vary their order. The checksum comes from an earlier build, which did all its work in order.
picture = patchwork(1000)
packed = check("a patchwork", picture, 20_000)
assert packed[-4:].hex() == "1aca3f8c", packed[-4:].hex()
with concurrent.futures.ThreadPoolExecutor(4) as pool:
    for again, _ in pool.map(lambda _: run("pack", picture), range(16)):
        assert again.stdout == packed, "the order of the jobs changed the file"

stripes = (b"\0" * 1000 + b"\1" * 24) * (MAX_SIDE // 1024)
check("the widest picture", b"P5\n%d 1\n255\n" % MAX_SIDE + stripes, 50_000)
check("the tallest picture", b"P5\n1 %d\n255\n" % MAX_SIDE + stripes, 50_000)

# Nearly every pixel has a color of its own, so nothing can be saved, but little should be lost.
noise = random.Random(2).randbytes(3 * 700 * 700)
check("noise", b"P6\n700 700\n255\n" + noise, len(noise) * 101 // 100)

# A forged header that claims 2^48 pixels is found out as soon as the body runs out.
forged = b"FCP\1\0" + b"\x80\x80\x80\x08" * 2 + b"\1\1\0" + b"\0"
refused, _ = run("unpack", forged + zlib.crc32(forged).to_bytes(4, "little"))
assert refused.returncode == 1 and b"damaged" in refused.stderr, refused.stderr
