"""Runs the built program, $PROGRAM, for the scripts in this folder."""
import os
import subprocess

PROGRAM = os.environ["PROGRAM"]


def run(*args, **options):
    """The options are those of subprocess.run. What the program prints is captured."""
    return subprocess.run([PROGRAM, *args], capture_output=True, **options)


def succeed(*args, **options):
    """Returns the standard output of a run that has to exit with 0."""
    done = run(*args, **options)
    assert done.returncode == 0, (args, done.stderr)
    return done.stdout


def pipe(data, *command):
    """Runs a command from standard input to standard output."""
    return run(*command, "-", "-", input=data, timeout=60)


def output(data, *command):
    """Returns what a command makes of the data, through pipes."""
    return succeed(*command, "-", "-", input=data, timeout=60)
