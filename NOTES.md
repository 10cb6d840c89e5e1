# Notes

## Rules that must always hold
1. Every pixel comes back exactly, including the color hidden under full transparency. For a PNG,
   that means every sample and palette index, and every kept chunk too.
2. No color appears twice in a pixel's candidate list.
3. A region uses the wider neighborhood only when its trial cost is lower.
4. A damaged file is refused, and never comes back as a different picture. No damaged file, and no PNG
   however it's forged, crashes or hangs the command.
5. No run deletes its input, within the limits under "Files". A run that fails leaves the output whole
   or untouched.
6. A picture is written in the other format exactly, or not at all. No sample is scaled or cut.
7. Files that are already packed always unpack. So a change to the model needs a new version of the
   format, and the format doesn't change for the sake of speed.
8. Nothing of a chunk that `--strip` leaves out is in the packed file. That file is just what `pack`
   makes from the same PNG without those chunks.
9. `--strip` never changes whether a picture is refused, or the message and the exit code.
10. Writing a PNG takes seconds where usual writers take seconds. On four cores, a large one takes at
    most about twice as long as unpacking it to Netpbm and compressing its rows in the usual way on
    one core.

## Other rules that a user would notice
### Reading a PNG
- `pack` knows a PNG by its first 8 bytes, and takes every color type and bit depth, interlaced or not.
- A PNG packs about as small as the same picture from Netpbm, plus its chunks.
- A palette may have more entries than its bit depth can reach, up to 256.
- `pack` exits with 1 and writes nothing if a PNG has:
  - an early end, bytes after its end or after its compressed data, or any wrong checksum;
  - an impossible header, broken compressed data, or too few or too many pixels;
  - a critical chunk that's unknown, missing or out of place, or a chunk whose name isn't 4 letters;
  - a palette that isn't 1 to 256 whole colors, an index outside it, or a tRNS that doesn't fit;
  - animation, which is any acTL, fcTL or fdAT chunk.
- A tRNS doesn't fit if it has the wrong size or a color above the bit depth's largest value, is in a
  picture with an alpha channel, is a second one, or comes after the pixels or before an indexed
  picture's palette.
- A packed PNG is in version 2 of the format. A build that's too old for it refuses it as a version
  that it doesn't know, or as damaged if it only lacks the sCAL, pCAL and sTER chunks.

### Getting a PNG back
- An indexed picture keeps its whole palette, in order.
- Other chunks come back byte for byte, in order, on the same side of the pixel data. Of those marked
  unsafe to copy, only PLTE, tRNS, gAMA, cHRM, sRGB, iCCP, cICP, mDCV, cLLI, sBIT, bKGD, hIST, sPLT,
  tIME, sCAL, pCAL and sTER are kept.
- Apart from PLTE and tRNS, only a kept chunk's checksum is checked. A gAMA that's malformed, repeated
  or out of place comes back as it was.
- The spare bits at the end of a row may differ.
- A chart or a sprite sheet is at most about a third larger than usual PNG writers make it. A narrow
  strip of repeated frames can come back about half as large again as a usual PNG.

### Leaving out a PNG's extras
- `pack --strip` leaves out the ancillary chunks, whose names begin with a small letter, on both sides
  of the pixel data. A palette stays whole, even one that an RGB picture only suggests.
- A tRNS that makes some pixel less than opaque stays whole and in its place. Any other tRNS is left
  out, so that picture converts to Netpbm with no alpha channel.
- `unpack --strip` exits with 2.

### Choosing a format
- A `--format` other than `png` or `netpbm` exits with 2. A file's name never decides a format.
- PNG to Netpbm: gray gives PGM and RGB gives PPM, with the bit depth's largest value as the maximum.
  With an alpha channel or a tRNS color, they give GRAYSCALE_ALPHA or RGB_ALPHA. Pixels of the tRNS
  color keep it, with alpha 0, and the rest are opaque. An indexed picture gives its colors at maximum
  255, as PPM, or as RGB_ALPHA if it has tRNS, even an empty one. Other chunks are left out.
- Netpbm to PNG: one to four channels give gray, gray with alpha, RGB, and RGB with alpha. A maximum
  of 255 gives 8 bits, and 65535 gives 16. For one channel, 1, 3 and 15 give 1, 2 and 4 bits. Any
  other maximum, or a sample above the maximum, exits with 1 before anything is written.

### Netpbm
- The size, the Netpbm form and the maximum sample value come back. The header is written in Netpbm's
  usual spelling, so its comments and spacing don't.
- A blank or a comment must follow `P5`, `P6` or `P7`. A header's blanks are the space, tab, line feed,
  vertical tab, form feed and carriage return.
- Tuple types other than Netpbm's standard six are refused, as are PBM and the plain-text forms.
- A PAM file with no tuple type comes back with the usual one for its depth, so a second or fourth
  channel is then called alpha.
- A PAM header that gives a field two different values, or has two TUPLTYPE lines, is refused.
- Anything after the last pixel, such as a second picture, is refused, since it would be lost.
- A sample above the header's maximum value is kept as it is.
- A header of more than 16 MiB, comments included, is refused as malformed.

### Coding
- A width or a height is from 1 to 16,777,216. There's no other limit on a picture's size.
- A region is checkered if at least 1 in 32 of its pixels differs from the pixels to its left and
  above, and repeats the pixel 4 to its left or 4 above. The first 4 rows and columns have no such
  pixels. A region that isn't checkered gets no trial.
- A tie in trial cost goes to the narrow neighborhood. If the wide regions together don't make the
  file smaller, none is used.
- The one bit for a flat span isn't part of any pixel's candidate list, so a span that's one pixel
  wide can be asked about one color twice.

### Files
- An output file that exists is replaced, unless it's the input, under any name or behind a `-`.
  That can't be seen through a pipe, or on a system with no /dev/stdin and /dev/stdout. And the shell
  empties the file of a `>` before the command starts.
- A run that's interrupted or killed may leave a hidden, partial file beside the output. The next run
  that writes that output removes it. If that file is the run's input, it exits with 2 and changes
  nothing, within the same limits as for an output that's the input.
- A picture that's overwritten while `pack` reads it may pack as a mix of the old and the new.
- A packed file's checksum is tested before anything is written. A forged file with a right checksum
  may only be refused partway, when some rows have already gone to standard output.
