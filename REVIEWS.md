# Reviews

## 2027-01-07, at 982beee
One bug, of speed. No pixel came back wrong, and nothing crashed.

### Bug: writing a large, grainy picture as a PNG takes minutes
The input is 8192x8192, the size of the README's diagram, with a random texture in four colors:

    import random
    colors = [b"\x0f\x38\x0f\xff", b"\x30\x62\x30\xff", b"\x8b\xac\x0f\xff", b"\x9b\xbc\x0f\xff"]
    rng = random.Random(1)
    with open("map.pam", "wb") as out:
        out.write(b"P7\nWIDTH 8192\nHEIGHT 8192\nDEPTH 4\nMAXVAL 255\nTUPLTYPE RGB_ALPHA\nENDHDR\n")
        for _ in range(8192): out.write(b"".join(rng.choices(colors, k=8192)))

Run `pack map.pam map.fcp`, and then `unpack --format png map.fcp map.png`.

- **The right answer** is a PNG in 20 s or so. Unpacking it to Netpbm takes 7 s, and zlib's default
  level compresses the same rows in 11 s on one core, to 27.3 MB.
- **The program** took 98 s on four cores (215 s of processor time), and wrote 28.7 MB. Its pixels
  were right. With four other colors it took 136 s, against libpng's 15 s, and was 2% larger.
- **Dither is slow too,** and a plain `unpack` of a packed PNG meets it. Black and white
  Floyd-Steinberg dither, as RGBA of that size, took 52 to 65 s, against 3 s to Netpbm and 7.5 s for
  libpng. That file was 38% smaller than libpng's. Flat charts, tiles and ordered dither were quick.

### For the owner to decide
NOTES.md has the rule behind each of these, so none counts as a bug. Each was seen, and could hurt.
- **Should `pack` refuse a picture that changes while it's read?** A 268 MB PGM was overwritten at
  both ends during a run. It exited with 0, and packed the old first pixel with the new last one.
- **Should `unpack` have a limit on size?** A 403-byte file holds a blank 65536x32768 picture, which
  is 2 GB as Netpbm.
- **Should a dropped chunk get a warning?** Without `--strip`, sCAL (physical scale), pCAL (what the
  samples measure) and sTER (stereo) are lost with exit code 0, though they still hold of the pixels.
- **Should `--strip` keep a tRNS that pixels use?** It does, against the ticket's words, and that
  seems the safer choice. It keeps the alphas of unused palette entries too.
- **Should a PAM with no tuple type come back without one?** Four channels come back as RGB_ALPHA, so
  a CMYK picture's black would be read as transparency.
- **Are two ways to lose the input acceptable?** `cat a.ppm | fewcolor pack - a.ppm` replaces the
  picture with its packed file. And an input that has the name of the output's hidden, partial file
  is removed.

### Tried, with no fault
- 1,685 generated PNGs of every color type and depth, through files and pipes, against test/pngs.py's
  plain version: interlaced or not, with odd flushes, empty IDATs, look-alike chunk names and a PNG
  inside a chunk. Each was unpacked both ways, packed again, and packed with `--strip`.
- About 5,000 of those with a chunk moved, repeated, removed or changed, where `--strip` never changed
  the exit code or the message. About 5,000 forged packed files, and both kinds cut at every byte.
- 69 pictures written by libpng. None came back more than 2% larger.
- The widest and tallest pictures, 4.3 billion pixels, 65,535 to 65,537 colors, and 16 million.
- Six of the benchmark's pictures pack to the same bytes on one core as on four, and with the builds
  of 2a50684, 9902af5 and 0de7f61. As PNGs, they pack as they did before `--strip`.
- Links, named pipes, a full device, closed streams, odd names, a private output, an interrupted run,
  two runs with one output, and an input that's cut short or renamed over while it's read.
