# Notes

## Open questions about the spec
- **What is "a grid of colors" on disk?** The spec names no format. The command reads binary Netpbm
  (PGM, PPM and PAM), which holds raw pixels, including the color under full transparency. It
  doesn't read PNG or GIF.
- **Does a region that isn't checkered get a trial?** No. The spec gives the wider neighborhood to
  checkered regions, and makes a lower trial cost necessary, not sufficient.
- **May the format change for the sake of speed?** Taken as no, so a picture packs to the same bytes
  as it did before tuning. Each pixel depends on all those before it, so decoding takes one core. A
  version with independent strips could use them all, but its files would be larger.
- **Is a flat span's bit part of a pixel's candidate list?** Taken as no. One bit asks whether up to
  16 pixels all have the color around them. If not, each pixel's own list starts afresh, and may
  begin with that color. So a span that's one pixel wide can be asked about one color twice. That only
  costs space, and counting the bit would change the format.
- **Should `pack` refuse a picture that's changed while it's read?** Taken as no, as with `cp`. One
  that's overwritten in place packs as a mix of the old and the new, with exit code 0. Comparing the
  file's size and time before and after would catch most of these, and refuse some harmless runs.
- **Should `unpack` limit the size of a picture?** Taken as no, since a blank picture of 4 GB rightly
  packs into 208 bytes. So a forged file can fill the disk before it's refused. An option could set
  a limit.
- **May a PAM file with no tuple type be given one?** Taken as yes: it comes back with the usual one
  for its depth. Its bytes are exact, but a second or fourth channel is then called alpha, whatever
  it held. Keeping the type blank would need new forms, which older builds would refuse.

## Rules that must always hold
1. Every pixel comes back exactly, including the color hidden under full transparency.
2. No color appears twice in a pixel's candidate list.
3. A region uses the wider neighborhood only when its trial cost is lower.
4. A damaged file is refused. It doesn't crash or hang the command, or come back as a different
   picture.
5. A run that fails never costs me a file: the input stays, and the output is whole or untouched.

## Other rules that a user would notice
- Pixels, size, Netpbm form and maximum sample value come back. The header is written in Netpbm's
  usual spelling, so its comments and spacing don't.
- Tuple types other than Netpbm's standard six are refused, as are PBM and the plain-text forms.
- A PAM header that gives a field two different values, or has two TUPLTYPE lines, is refused.
- Anything after the last pixel, such as a second picture, is refused, since it would be lost.
- A sample above the header's maximum value is kept as it is.
- A Netpbm header of more than 16 MiB, comments included, is refused as malformed.
- A width or a height is from 1 to 16,777,216.
- A region is checkered if at least 1 in 32 of its pixels differs from the pixels to its left and
  above, and repeats the pixel 4 to its left or 4 above. The first 4 rows and columns have no such
  pixels.
- A tie in trial cost goes to the narrow neighborhood. If the wide regions together don't make the
  file smaller, none is used.
- An output file that exists is replaced, unless it's the input, under any name or behind a `-`.
  That can't be seen through a pipe, or on a system with no /dev/stdin and /dev/stdout. And the shell
  empties the file of a `>` before the command starts.
- A run that's interrupted or killed may leave a hidden, partial file beside the output. The next run
  that writes that output removes it.
- The checksum is tested before anything is written. A forged file with a right checksum may only be
  refused partway, when some rows have already gone to standard output.
- A change to the model changes the format, and needs a new version number.
