#!/usr/bin/env python3
"""Runs large and extreme pictures through the built program, $PROGRAM."""
import concurrent.futures
import pathlib
import random
import time
import zlib

from drawings import MAX_SIDE, bar_chart, netpbm, patchwork, stripes
from tool import output, pipe, succeed


def timed_output(data, command):
    start = time.monotonic()
    return output(data, command), time.monotonic() - start


def run_on_files(command, data):
    """Unlike a pipe, a large file is read on all cores, and written while another core decodes."""
    source, target = pathlib.Path("large.in"), pathlib.Path("large.out")
    source.write_bytes(data)
    succeed(command, source, target)
    return target.read_bytes()


def check(name, picture, max_size):
    packed, pack_time = timed_output(picture, "pack")
    unpacked, unpack_time = timed_output(packed, "unpack")
    assert unpacked == picture, f"{name} didn't come back"
    assert run_on_files("pack", picture) == packed, f"{name} packs differently from a file"
    assert run_on_files("unpack", packed) == picture, f"{name} didn't come back in a file"
    size = len(packed)
    print(f"{name}: {len(picture)} to {size} bytes, {pack_time:.2f} s, and {unpack_time:.2f} s back")
    assert size <= max_size, f"{name} should pack into {max_size} bytes"
    return packed


check("a chart of 4096x4096", bar_chart(4096), 3_000)

# Only the built program runs its jobs on real threads, where no proof follows them. Several runs at
# once vary their order. The checksum comes from an earlier build, which did all its work in order.
picture = patchwork(1000)
packed = check("a patchwork", picture, 20_000)
assert packed[-4:].hex() == "1aca3f8c", packed[-4:].hex()
with concurrent.futures.ThreadPoolExecutor(4) as pool:
    for again in pool.map(lambda _: output(picture, "pack"), range(16)):
        assert again == packed, "the order of the jobs changed the file"

check("the widest picture", stripes(MAX_SIDE, 1), 50_000)
check("the tallest picture", stripes(1, MAX_SIDE), 50_000)

# Nearly every pixel has a color of its own, so nothing can be saved, but little should be lost.
noise = random.Random(2).randbytes(3 * 700 * 700)
check("noise", netpbm(700, 700, 3, noise), len(noise) * 101 // 100)

# A forged header that claims 2^48 pixels is found out as soon as the body runs out.
forged = b"FCP\1\0" + b"\x80\x80\x80\x08" * 2 + b"\1\1\0" + b"\0"
refused = pipe(forged + zlib.crc32(forged).to_bytes(4, "little"), "unpack")
assert refused.returncode == 1 and b"damaged" in refused.stderr, refused.stderr
