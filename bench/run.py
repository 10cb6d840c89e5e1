"""Times builds side by side, and checks that they write the same files.

    python3 bench/run.py OLD NEW
"""
import filecmp
import pathlib
import subprocess
import sys
import time

import pictures

FOLDER = pathlib.Path("tmp/bench")
ROUNDS = 5


def draw(picture):
    path = FOLDER / picture.__name__
    if not path.exists():
        path.write_bytes(picture())
    return path


def measure(*command):
    """The best time in milliseconds, and that run's peak memory in megabytes."""
    runs = []
    for _ in range(ROUNDS):
        command[-1].unlink(missing_ok=True)
        start = time.monotonic()
        # A direct child's peak memory would never be reported as less than this script's.
        done = subprocess.run(["time", "-f", "%M", *command], check=True, capture_output=True)
        runs.append((1000 * (time.monotonic() - start), int(done.stderr) / 1024))
    return "%6.0f ms %4.0f MB" % min(runs)


if __name__ == "__main__":
    FOLDER.mkdir(parents=True, exist_ok=True)
    packed, back = FOLDER / "packed", FOLDER / "back"
    for path in map(draw, pictures.LOAD + pictures.UNUSUAL):
        files = set()
        for program in sys.argv[1:]:
            print(f"{path.name:9} {program:12} pack {measure(program, 'pack', path, packed)}"
                  f"   unpack {measure(program, 'unpack', packed, back)}   {packed.stat().st_size} bytes")
            assert filecmp.cmp(path, back, shallow=False), "the picture didn't come back"
            files.add(packed.read_bytes())
        assert len(files) == 1, "the builds packed it differently"
