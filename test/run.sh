#!/bin/sh
# Runs the built program, $PROGRAM, on real files and pipes.
set -e

# Red and blue, both fully transparent, and then opaque red.
printf 'P7\nWIDTH 3\nHEIGHT 1\nDEPTH 4\nMAXVAL 255\nTUPLTYPE RGB_ALPHA\nENDHDR\n' > in.pam
printf '\377\0\0\0\0\0\377\0\377\0\0\377' >> in.pam

"$PROGRAM" pack in.pam packed.fcp
"$PROGRAM" unpack packed.fcp out.pam
cmp in.pam out.pam

cat in.pam | "$PROGRAM" pack - - | "$PROGRAM" unpack - - | cmp in.pam -

# The option may come anywhere, and the limits still know which file is which.
"$PROGRAM" pack --strip in.pam first.fcp
"$PROGRAM" pack in.pam --strip second.fcp
cmp packed.fcp first.fcp
cmp packed.fcp second.fcp

# A link does not hide that the output is the input.
ln -s in.pam link.pam
code=0
"$PROGRAM" pack in.pam link.pam 2> err || code=$?
test "$code" = 2
grep -q 'would overwrite the input' err
cmp in.pam out.pam

# An output that isn't an ordinary file is written in place, and a link stays a link.
"$PROGRAM" unpack packed.fcp /dev/null
"$PROGRAM" unpack packed.fcp /dev/stdout | cmp in.pam -

mkfifo pipe
timeout 20 cmp in.pam pipe &
"$PROGRAM" unpack packed.fcp pipe
wait $!

ln -s target.pam alias.pam
"$PROGRAM" unpack packed.fcp alias.pam
test -L alias.pam
cmp in.pam target.pam

# Nor does a dash hide that the output is the input.
cp packed.fcp only.fcp
code=0
"$PROGRAM" unpack only.fcp - >> only.fcp 2> err || code=$?
cmp packed.fcp only.fcp
test "$code" = 2
