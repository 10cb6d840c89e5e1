// Proves that an escaped color is decoded the same whatever follows the bytes that it took.
// src/proofs/arithmetic.stet explains how.
part of escape

spec fn Escape.mark<N: Unsigned, C: Coder>(self, coder: C, _color: N) -> Int {
  opaque

  claim result == coder.bytes_unseen()

  coder.bytes_unseen()
}

fn Escape.decoded(self, decoder: Decoder, color: N) -> (Decoder, (Escape<N>, N))? {
  var escape = copy self, coder = copy decoder
  found = escape.code(edit coder, color)
  (coder, (escape, found))
}

pub proof fn escapes_agree<N: Unsigned>(
  escape: Escape<N>,
  color: N,
  short: Decoder,
  long: Decoder,
) {
  about escape.mark(short, color), escape.mark(long, color)

  require short.keeps_up_with(long)

  claim agree(escape.decoded(short, color), escape.decoded(long, color))

  escape_passes_agree(escape, color, short, long)
}

proof fn escape_passes_agree<N: Unsigned>(
  escape: Escape<N>,
  color: N,
  short: Decoder,
  long: Decoder,
) {
  require short.keeps_up_with(long)
  claim agree(escape.decoded(short, color), escape.decoded(long, color))

  if escape.decoded(short, color) is none or escape.decoded(long, color) is none { return }
  width = (escape.color_count - 1).bit_width()
  prove every pass in 0..width + 1 {
    if Escape.code<N, Decoder>.given(escape, short, color).reaches(pass)
        and Escape.code<N, Decoder>.given(escape, long, color).reaches(pass) {
      agree(
        (
          Escape.code<N, Decoder>.given(escape, short, color).after(pass).coder,
          (
            Escape.code<N, Decoder>.given(escape, short, color).after(pass).self,
            Escape.code<N, Decoder>.given(escape, short, color).after(pass).number,
          ),
        ),
        (
          Escape.code<N, Decoder>.given(escape, long, color).after(pass).coder,
          (
            Escape.code<N, Decoder>.given(escape, long, color).after(pass).self,
            Escape.code<N, Decoder>.given(escape, long, color).after(pass).number,
          ),
        ),
      )
    }
  }

  if Escape.code<N, Decoder>.given(escape, short, color).reaches(0) {
    prove Escape.code<N, Decoder>.given(escape, short, color).after(width).coder
      == escape.decoded(short, color)?.0
  }

  if Escape.code<N, Decoder>.given(escape, long, color).reaches(0) {
    prove Escape.code<N, Decoder>.given(escape, long, color).after(width).coder
      == escape.decoded(long, color)?.0
  }
}
