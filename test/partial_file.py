#!/usr/bin/env python3
"""Checks that no file which $PROGRAM uses while it writes an output is lost as that output's input.

The library chooses those files' names, so this finds them out by killing real runs.
"""
import os
import pathlib
import shutil
import subprocess

from drawings import netpbm
from tool import PROGRAM, run, succeed

PICTURE = netpbm(2, 1, 1, b"ab")


def files():
    """Each name in the folder of the runs, and what it holds."""
    return {path: path.is_file() and path.read_bytes() for path in pathlib.Path("runs").rglob("*")}


def left_by_killed_run(output):
    before = set(files())
    for _ in range(20):
        with subprocess.Popen([PROGRAM, "unpack", "--format", "png", "slow.fcp", output]) as process:
            while process.poll() is None and before == set(pathlib.Path("runs").rglob("*")):
                pass
            process.kill()
        [left] = set(files()) - before
        if not os.path.exists(output):
            return left
        left.unlink()  # The run was too quick.
    raise AssertionError(f"no run left a partial file for {output}")


def run_with_stdin(command, operand, source, output):
    with open(source, "rb") as stdin:
        return run(command, operand, output, stdin=stdin)


def check(partial, output):
    link, hard = pathlib.Path("runs/input.link"), pathlib.Path("runs/input.hard")
    link.symlink_to(partial.resolve())
    for command, given, wanted in [("pack", PICTURE, PACKED), ("unpack", PACKED, PICTURE)]:
        partial.write_bytes(given)
        before = files()
        for operand, source in [(partial, os.devnull), (link, os.devnull), ("-", partial), ("-", link),
                                ("/dev/stdin", partial)]:
            done = run_with_stdin(command, operand, source, output)
            assert files() == before, f"{command} {operand} {output} changed the files"
            assert done.returncode == 2 and b"partial" in done.stderr, done

            # Any other output is written as usual, even one with the same name.
            for other in ["runs/other", pathlib.Path("elsewhere", os.path.basename(output))]:
                done = run_with_stdin(command, operand, source, other)
                assert done.returncode == 0 and not done.stderr, done
                assert pathlib.Path(other).read_bytes() == wanted
                os.remove(other)
                assert files() == before

        # A hard link may be refused or not, but it has to stay.
        os.link(partial, hard)
        run_with_stdin(command, hard, os.devnull, output)
        assert hard.read_bytes() == given
        hard.unlink()
        pathlib.Path(os.path.realpath(output)).unlink(missing_ok=True)
    link.unlink()


PACKED = succeed("pack", "-", "-", input=PICTURE)
succeed("pack", "-", "slow.fcp", input=netpbm(8192, 8192, 1, bytes(1 << 26)))
os.mkdir("elsewhere")

NAMES = ["out.pam", "Ünï.PAM", ".a-2.b", "a.", os.fsdecode(b"a\xffb"), "n" * 222, "n" * 255, "a" + "é" * 120,
         "aaa" + "😀" * 60, os.fsdecode(b"\x80" * 250)]
for name, target in [(name, None) for name in NAMES] + [("link", "below/target"), ("link", "below/link")]:
    os.makedirs("runs/below")
    os.symlink("../last", "runs/below/link")
    output = os.path.join("runs", name)
    if target:
        os.symlink(target, output)

    # If a name is in use, the run takes another.
    for _ in range(3):
        partial = left_by_killed_run(output)
        check(partial, output)
        partial.unlink(missing_ok=True)
        partial.mkdir()
    shutil.rmtree("runs")
