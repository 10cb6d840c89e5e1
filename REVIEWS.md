# Reviews

## 2027-01-07, at 982beee
One bug, of speed. No pixel came back wrong, and nothing crashed.

### Bug: writing a large, grainy picture as a PNG takes minutes
The input is 8192x8192, the size of the README's diagram, with a random texture in four colors:

    import random
    colors = [b"\x0f\x38\x0f\xff", b"\x30\x62\x30\xff", b"\x8b\xac\x0f\xff", b"\x9b\xbc\x0f\xff"]
    rng = random.Random(1)
    with open("map.pam", "wb") as out:
        out.write(b"P7\nWIDTH 8192\nHEIGHT 8192\nDEPTH 4\nMAXVAL 255\nTUPLTYPE RGB_ALPHA\nENDHDR\n")
        for _ in range(8192): out.write(b"".join(rng.choices(colors, k=8192)))

Run `pack map.pam map.fcp`, and then `unpack --format png map.fcp map.png`.

- **The right answer** is a PNG in 20 s or so. Unpacking it to Netpbm takes 7 s, and zlib's default
  level compresses the same rows in 11 s on one core, to 27.3 MB.
- **The program** took 98 s on four cores (215 s of processor time), and wrote 28.7 MB. Its pixels
  were right. With four other colors it took 136 s, against libpng's 15 s, and was 2% larger.
- **Dither is slow too,** and a plain `unpack` of a packed PNG meets it. Black and white
  Floyd-Steinberg dither, as RGBA of that size, took 52 to 65 s, against 3 s to Netpbm and 7.5 s for
  libpng. That file was 38% smaller than libpng's. Flat charts, tiles and ordered dither were quick.

### For the owner to decide
NOTES.md has the rule behind each of these, so none counts as a bug. Each was seen, and could hurt.
- **Should `pack` refuse a picture that changes while it's read?** A 268 MB PGM was overwritten at
  both ends during a run. It exited with 0, and packed the old first pixel with the new last one.
- **Should `unpack` have a limit on size?** A 403-byte file holds a blank 65536x32768 picture, which
  is 2 GB as Netpbm.
- **Should a dropped chunk get a warning?** Without `--strip`, sCAL (physical scale), pCAL (what the
  samples measure) and sTER (stereo) are lost with exit code 0, though they still hold of the pixels.
- **Should `--strip` keep a tRNS that pixels use?** It does, against the ticket's words, and that
  seems the safer choice. It keeps the alphas of unused palette entries too.
- **Should a PAM with no tuple type come back without one?** Four channels come back as RGB_ALPHA, so
  a CMYK picture's black would be read as transparency.
- **Are two ways to lose the input acceptable?** `cat a.ppm | fewcolor pack - a.ppm` replaces the
  picture with its packed file. And an input that has the name of the output's hidden, partial file
  is removed.

### Tried, with no fault
- 1,685 generated PNGs of every color type and depth, through files and pipes, against test/pngs.py's
  plain version: interlaced or not, with odd flushes, empty IDATs, look-alike chunk names and a PNG
  inside a chunk. Each was unpacked both ways, packed again, and packed with `--strip`.
- About 5,000 of those with a chunk moved, repeated, removed or changed, where `--strip` never changed
  the exit code or the message. About 5,000 forged packed files, and both kinds cut at every byte.
- 69 pictures written by libpng. None came back more than 2% larger.
- The widest and tallest pictures, 4.3 billion pixels, 65,535 to 65,537 colors, and 16 million.
- Six of the benchmark's pictures pack to the same bytes on one core as on four, and with the builds
  of 2a50684, 9902af5 and 0de7f61. As PNGs, they pack as they did before `--strip`.
- Links, named pipes, a full device, closed streams, odd names, a private output, an interrupted run,
  two runs with one output, and an input that's cut short or renamed over while it's read.

## 2027-01-07, at 5c58b67
A second look at the same code, where the first didn't go. No new bug. The slow PNG writing and the
questions above are still open.

### For the owner to decide
- **Is "at most about a third larger" a promise about libpng's defaults?** NOTES.md says that of a
  sprite sheet's PNG, against "usual PNG writers". A narrow strip of repeating frames can be half as
  large again. Of 6,652 generated sheets, 16 were over a third larger, and the worst by 51%.

      import math, random
      rng, colors = random.Random(1), [b"\x30\x62\x30", b"\x8b\xac\x0f"]
      dot = lambda x, y: rng.choice(colors) if math.dist((x, y), (12, 12)) < 8 else bytes(3)
      frames = b"".join(b"".join(dot(x, y) * 2 for x in range(24)) * 2 for _ in range(2) for y in range(24))
      open("strip.ppm", "wb").write(b"P6\n48 12288\n255\n" + frames * 128)

  libpng writes this in 10,839 bytes. Packed and unpacked, that PNG has 15,516, which is 43% more. It
  isn't counted as a bug, since zlib's level 9, which test/pngs.py compares with, takes 15,957.
- **Should the README warn that a regular pattern can pack larger than its PNG?** It only names photos
  and small, smooth icons. These are 2048x2048 in two colors, and `pack` exits with 0 and says nothing.
  Plain checkerboards and thin hatching packed to under a tenth of their RGB PNGs.

  | A pixel is set if | 1-bit PNG | RGB PNG | Packed |
  |-|-:|-:|-:|
  | `x % 8 == 0 and y % 8 == 0` (a dot grid) | 1,936 | 21,879 | 45,914 |
  | `(x // 2 + y // 2) % 8 < 4` (diagonal stripes) | 4,670 | 36,969 | 143,327 |

- **Should a vertical tab count as a blank in a PGM or PPM header?** `P5\v1\v1\v255\n` is refused as
  malformed, which NOTES.md doesn't mention. Nothing is lost.

### Tried, with no fault
- 5,056 real files named .png: icons, screenshots and PngSuite. Seven were refused, of which five are
  broken on purpose and two aren't PNGs. By libpng's reading, the rest came back exactly, both as PNG
  and as Netpbm. Together they packed to 54% of their size, though 803 grew.
- 3,000 generated charts and tile sheets. None came back more than 4% larger than libpng's PNG.
- 1,500 mixes of dither, tiles and noise, drawn from 1 to 200,000 colors at widths up to 65,541. Each
  came back exactly from PNG and from PAM, and a pipe on one core packed as a file did on four.
- PNGs with a 200 MB chunk, two million chunks, one-byte IDATs, a flush after each of 200,000 rows, or
  268 MB of stored blocks, and the widest and tallest at 16-bit RGBA. None took over 13 s. The widest
  took 843 MB to write as a PNG.
- Netpbm headers with CRLF, odd comments, huge numbers, or each field across the 256th or 512th byte.
- Non-blocking pipes and sockets that start a byte at a time, and a standard input that's partly read.
- Low limits on file size, open files and the stack. A run that failed left the old output as it was.
- Names of 255 bytes, that aren't UTF-8, or that look like options. Paths to the input through `..`, a
  trailing slash or a dangling link, none of which overwrote it.
