# Notes

## Open questions about the spec
- **What is "a grid of colors" on disk?** The spec names no format. The command reads binary Netpbm
  (PGM, PPM and PAM), which holds raw pixels, including the color under full transparency. It
  doesn't read PNG or GIF.
- **Does a region that isn't checkered get a trial?** No. The spec gives the wider neighborhood to
  checkered regions, and makes a lower trial cost necessary, not sufficient.

## Rules that must always hold
1. Every pixel comes back exactly, including the color hidden under full transparency.
2. No color appears twice in a pixel's candidate list.
3. A region uses the wider neighborhood only when its trial cost is lower.
4. A damaged file is refused. It doesn't crash the command or come back as a different picture.
5. A run that fails never costs me a file: the input stays, and the output is whole or untouched.
