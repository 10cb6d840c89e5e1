#!/usr/bin/env python3
"""Checks that $PROGRAM refuses a wrong input by its start, and doesn't hold the rest in memory."""
import subprocess

from tool import PROGRAM

MEGABYTE = 1 << 20


def check(command, start, filler):
    """Feeds the command these first bytes, and then filler until it stops reading."""
    run = subprocess.Popen([PROGRAM, command, "-", "out"], bufsize=0,
                           stdin=subprocess.PIPE, stderr=subprocess.DEVNULL)
    with run:
        try:
            run.stdin.write(start)
            for _ in range(64):
                run.stdin.write(filler * MEGABYTE)
        except BrokenPipeError:
            pass
        else:
            raise AssertionError(f"{command} read 64 MB after {start}, filled with {filler}")

    assert run.returncode == 1, (command, start, filler, run.returncode)


check("pack", b"P7\nWIDTH 32768\nHEIGHT 32768\nDEPTH 4\nMAXVAL 255\nGAMMA 2\nENDHDR\n", b"\0")

# Wherever a header breaks off, and whatever follows, even if that looks like more of the header.
for header in [b"P5 #note\n2 1 255 ", b"P7\n#\nWIDTH 2\nHEIGHT 1\nDEPTH 1\nMAXVAL 255\nENDHDR\n"]:
    for size in range(len(header) + 1):
        for filler in [b"\0", b" ", b"#", b"7"]:
            check("pack", header[:size], filler)

# A PNG's signature with no header, and a sound header with no chunk after it.
signature = b"\x89PNG\r\n\x1a\n"
for start in [signature, signature + bytes.fromhex("0000000d49484452000000010000000108000000003a7e9b55")]:
    check("pack", start, b"\0")

# A picture that's given to the wrong command, and a packed file of another version.
for start in [b"", b"P5 32768 32768 255 ", b"FC", b"FCP\3"]:
    check("unpack", start, b"\0")
