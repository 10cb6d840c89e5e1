#!/bin/sh
# Tries each way to give $PROGRAM its input, with each way to give it its output.
set -e

printf 'P5\n2 1\n255\nab' > picture
"$PROGRAM" pack picture packed

# The first word is the operand, and the rest is for the shell. @ stands for the file's name.
inputs='@
./@
@.link
@.hard
- < @
- <> @
/dev/stdin < @
/dev/fd/3 3< @'

outputs='@
./@
@.link
- >> @
- 1<> @
- >> @.hard
/dev/stdout >> @
/dev/fd/4 4>> @'

# Runs a command on a copy of a file, which is called "in". The output is "in" or "out".
run() {
  rm -f in in.link in.hard out out.link out.hard
  cp "$2" in
  : > out
  for name in in out; do ln -s $name $name.link && ln $name $name.hard; done
  line="$1 $(echo "$input" | sed s/@/in/) $(echo "$output" | sed "s/@/$3/")"
  code=0
  eval "\"\$PROGRAM\" $line" 2> err || code=$?
}

failures=0
complain() {
  echo "$line: $1 (exit code $code)"
  failures=$((failures + 1))
}

# The input is never changed. The run is refused just if the output is that very file.
check() {
  run "$1" "$2" in
  cmp -s "$2" in || complain "the input was changed"
  [ $code = 2 ] && grep -q 'would overwrite the input' err || complain "it wasn't refused"

  run "$1" "$2" out
  cmp -s "$2" in || complain "the input was changed"
  [ $code = 0 ] && cmp -s "$3" out || complain "the output is wrong"
}

IFS='
'
for input in $inputs; do
  for output in $outputs; do
    check pack picture packed
    check unpack packed picture
  done
done

test $failures = 0
