#!/bin/sh
# Times $PROGRAM's PNG writing by the clock, on large pictures. It needs four idle cores, and leaves
# its files in the working folder.
exec "$(dirname "$0")/../test/speed.py" --full
