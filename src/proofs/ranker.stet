// Proves that a span is decoded the same whatever follows the bytes that it took.
// src/proofs/arithmetic.stet explains how.
part of ranker

spec fn Ranker.mark<N: Unsigned, n, A: Exact, C: Coder>(self, coder: C, _arguments: A) -> Int {
  opaque

  claim result == coder.bytes_unseen()

  coder.bytes_unseen()
}

fn Ranker.listed(
  self,
  decoder: Decoder,
  x: Place,
  all: Candidates<N>,
  whole: Followers<N>,
  core: Followers<N>,
  ruled_out: N?,
) -> (Decoder, (Ranker<N, n>, N?))? {
  var ranker = copy self, coder = copy decoder
  color = ranker.offer_candidates(edit coder, x, all, whole, core, ruled_out)
  (coder, (ranker, color))
}

proof fn lists_agree_so_far<N: Unsigned, n>(
  ranker: Ranker<N, n>,
  x: Place,
  all: Candidates<N>,
  whole: Followers<N>,
  core: Followers<N>,
  ruled_out: N?,
  short: Decoder,
  long: Decoder,
  pass: Int,
) {
  require short.keeps_up_with(long),
    are_comparable(
      ranker.listed(short, x, all, whole, core, ruled_out),
      ranker.listed(long, x, all, whole, core, ruled_out),
    )
  require pass >= 0,
    Ranker.offer_candidates<N, n, Decoder>.given(ranker, short, x, all, whole, core, ruled_out)
      .reaches(pass)
  require not Ranker.offer_candidates<N, n, Decoder>.given(
    ranker, short, x, all, whole, core, ruled_out,
  )
    .after(pass).coder
    .has_run_out()
  decreases pass
  claim pass
    <= Ranker.offer_candidates<N, n, Decoder>.given(ranker, long, x, all, whole, core, ruled_out)
      .passes()
  claim Ranker.offer_candidates<N, n, Decoder>.given(ranker, short, x, all, whole, core, ruled_out)
      .after(pass).coder
      .keeps_up_with(
        Ranker.offer_candidates<N, n, Decoder>.given(ranker, long, x, all, whole, core, ruled_out)
          .after(pass).coder
      )
    and Ranker.offer_candidates<N, n, Decoder>.given(ranker, short, x, all, whole, core, ruled_out)
        .after(pass).self
      == Ranker.offer_candidates<N, n, Decoder>.given(ranker, long, x, all, whole, core, ruled_out)
        .after(pass).self
    and Ranker.offer_candidates<N, n, Decoder>.given(ranker, short, x, all, whole, core, ruled_out)
        .after(pass).candidates
      == Ranker.offer_candidates<N, n, Decoder>.given(ranker, long, x, all, whole, core, ruled_out)
        .after(pass).candidates
    and Ranker.offer_candidates<N, n, Decoder>.given(ranker, short, x, all, whole, core, ruled_out)
        .after(pass).class
      == Ranker.offer_candidates<N, n, Decoder>.given(ranker, long, x, all, whole, core, ruled_out)
        .after(pass).class
    and Ranker.offer_candidates<N, n, Decoder>.given(ranker, short, x, all, whole, core, ruled_out)
        .after(pass).found
      == Ranker.offer_candidates<N, n, Decoder>.given(ranker, long, x, all, whole, core, ruled_out)
        .after(pass).found

  unfold Ranker.offer_candidates
  if pass == 0 { return }
  prove Ranker.offer_candidates<N, n, Decoder>.given(ranker, short, x, all, whole, core, ruled_out)
    .reaches(pass - 1)
  lists_agree_so_far(ranker, x, all, whole, core, ruled_out, short, long, pass - 1)
  prove Ranker.offer_candidates<N, n, Decoder>.given(ranker, long, x, all, whole, core, ruled_out)
    .reaches(pass)
}

proof fn lists_agree<N: Unsigned, n>(
  ranker: Ranker<N, n>,
  x: Place,
  all: Candidates<N>,
  whole: Followers<N>,
  core: Followers<N>,
  ruled_out: N?,
  short: Decoder,
  long: Decoder,
) {
  about ranker.mark(short, (x, all, whole, core, ruled_out)),
    ranker.mark(long, (x, all, whole, core, ruled_out))

  require short.keeps_up_with(long)

  claim agree(
    ranker.listed(short, x, all, whole, core, ruled_out),
    ranker.listed(long, x, all, whole, core, ruled_out),
  )

  if not are_comparable(
    ranker.listed(short, x, all, whole, core, ruled_out),
    ranker.listed(long, x, all, whole, core, ruled_out),
  ) {
    return
  }

  unfold Ranker.offer_candidates
  passes = Ranker.offer_candidates<N, n, Decoder>.given(
    ranker, short, x, all, whole, core, ruled_out,
  ).passes()
  prove Ranker.offer_candidates<N, n, Decoder>.given(ranker, short, x, all, whole, core, ruled_out)
      .reaches(passes)
    and not Ranker.offer_candidates<N, n, Decoder>.given(
      ranker, short, x, all, whole, core, ruled_out,
    ).reaches(passes + 1)
  lists_agree_so_far(ranker, x, all, whole, core, ruled_out, short, long, passes)
  prove not Ranker.offer_candidates<N, n, Decoder>.given(
    ranker, long, x, all, whole, core, ruled_out,
  ).reaches(passes + 1)
  long_passes = Ranker.offer_candidates<N, n, Decoder>.given(
    ranker, long, x, all, whole, core, ruled_out,
  ).passes()
  prove every later in passes + 1..long_passes + 1 {
    not Ranker.offer_candidates<N, n, Decoder>.given(ranker, long, x, all, whole, core, ruled_out)
      .reaches(later)
  }

  prove Ranker.offer_candidates<N, n, Decoder>.given(ranker, long, x, all, whole, core, ruled_out)
    .reaches(long_passes)
  prove long_passes == passes
}

fn Ranker.later_rank(
  self,
  decoder: Decoder,
  given: Escape<N>,
  x: Place,
  ruled_out: N?,
) -> (Decoder, (Ranker<N, n>, Escape<N>, N))? {
  var ranker = copy self, coder = copy decoder, escape = copy given
  color = ranker.code_later_rank(edit coder, edit escape, x, ruled_out)
  (coder, (ranker, escape, color))
}

proof fn later_ranks_agree<N: Unsigned, n>(
  ranker: Ranker<N, n>,
  escape: Escape<N>,
  x: Place,
  ruled_out: N?,
  short: Decoder,
  long: Decoder,
) {
  about ranker.mark(short, (escape, x, ruled_out)), ranker.mark(long, (escape, x, ruled_out))

  require short.keeps_up_with(long)

  claim agree(
    ranker.later_rank(short, escape, x, ruled_out),
    ranker.later_rank(long, escape, x, ruled_out),
  )

  if not are_comparable(
    ranker.later_rank(short, escape, x, ruled_out),
    ranker.later_rank(long, escape, x, ruled_out),
  ) {
    return
  }

  unfold Ranker.code_later_rank
}

fn Ranker.flat_run(
  self,
  decoder: Decoder,
  flat: N,
  from: Place,
  to: SpanSize,
  given: Int,
) -> (Decoder, (Ranker<N, n>, Int, SpanSize))? {
  var ranker = copy self, coder = copy decoder, foreseen_from = given
  end = ranker.code_flat_run(edit coder, flat, from, to, edit foreseen_from)
  (coder, (ranker, foreseen_from, end))
}

proof fn flat_runs_agree_so_far<N: Unsigned, n>(
  ranker: Ranker<N, n>,
  flat: N,
  from: Place,
  to: SpanSize,
  foreseen: Int,
  short: Decoder,
  long: Decoder,
  pass: Int,
) {
  require short.keeps_up_with(long),
    are_comparable(
      ranker.flat_run(short, flat, from, to, foreseen),
      ranker.flat_run(long, flat, from, to, foreseen),
    )
  require pass >= 0,
    Ranker.code_flat_run<N, n, Decoder>.given(ranker, short, flat, from, to, foreseen).reaches(pass)
  require not Ranker.code_flat_run<N, n, Decoder>.given(ranker, short, flat, from, to, foreseen)
    .after(pass).coder
    .has_run_out()
  decreases pass
  claim pass
    <= Ranker.code_flat_run<N, n, Decoder>.given(ranker, long, flat, from, to, foreseen).passes()
  claim Ranker.code_flat_run<N, n, Decoder>.given(ranker, short, flat, from, to, foreseen)
      .after(pass).coder
      .keeps_up_with(
        Ranker.code_flat_run<N, n, Decoder>.given(ranker, long, flat, from, to, foreseen)
          .after(pass).coder
      )
    and Ranker.code_flat_run<N, n, Decoder>.given(ranker, short, flat, from, to, foreseen)
        .after(pass).self
      == Ranker.code_flat_run<N, n, Decoder>.given(ranker, long, flat, from, to, foreseen)
        .after(pass).self
    and Ranker.code_flat_run<N, n, Decoder>.given(ranker, short, flat, from, to, foreseen)
        .after(pass).estimate
      == Ranker.code_flat_run<N, n, Decoder>.given(ranker, long, flat, from, to, foreseen)
        .after(pass).estimate
    and Ranker.code_flat_run<N, n, Decoder>.given(ranker, short, flat, from, to, foreseen)
        .after(pass).x
      == Ranker.code_flat_run<N, n, Decoder>.given(ranker, long, flat, from, to, foreseen)
        .after(pass).x
    and Ranker.code_flat_run<N, n, Decoder>.given(ranker, short, flat, from, to, foreseen)
        .after(pass).foreseen_from
      == Ranker.code_flat_run<N, n, Decoder>.given(ranker, long, flat, from, to, foreseen)
        .after(pass).foreseen_from

  unfold Ranker.code_flat_run
  if pass == 0 { return }
  prove Ranker.code_flat_run<N, n, Decoder>.given(ranker, short, flat, from, to, foreseen)
    .reaches(pass - 1)
  flat_runs_agree_so_far(ranker, flat, from, to, foreseen, short, long, pass - 1)
  prove Ranker.code_flat_run<N, n, Decoder>.given(ranker, long, flat, from, to, foreseen)
    .reaches(pass)
}

proof fn flat_runs_agree<N: Unsigned, n>(
  ranker: Ranker<N, n>,
  flat: N,
  from: Place,
  to: SpanSize,
  foreseen: Int,
  short: Decoder,
  long: Decoder,
) {
  about ranker.mark(short, (flat, from, to, foreseen)),
    ranker.mark(long, (flat, from, to, foreseen))

  require short.keeps_up_with(long)

  claim agree(
    ranker.flat_run(short, flat, from, to, foreseen),
    ranker.flat_run(long, flat, from, to, foreseen),
  )

  if not are_comparable(
    ranker.flat_run(short, flat, from, to, foreseen),
    ranker.flat_run(long, flat, from, to, foreseen),
  ) {
    return
  }

  unfold Ranker.code_flat_run
  passes =
    Ranker.code_flat_run<N, n, Decoder>.given(ranker, short, flat, from, to, foreseen).passes()
  prove Ranker.code_flat_run<N, n, Decoder>.given(ranker, short, flat, from, to, foreseen)
      .reaches(passes)
    and not Ranker.code_flat_run<N, n, Decoder>.given(ranker, short, flat, from, to, foreseen)
      .reaches(passes + 1)
  flat_runs_agree_so_far(ranker, flat, from, to, foreseen, short, long, passes)
  prove not Ranker.code_flat_run<N, n, Decoder>.given(ranker, long, flat, from, to, foreseen)
    .reaches(passes + 1)
  long_passes =
    Ranker.code_flat_run<N, n, Decoder>.given(ranker, long, flat, from, to, foreseen).passes()
  prove every later in passes + 1..long_passes + 1 {
    not Ranker.code_flat_run<N, n, Decoder>.given(ranker, long, flat, from, to, foreseen)
      .reaches(later)
  }

  prove Ranker.code_flat_run<N, n, Decoder>.given(ranker, long, flat, from, to, foreseen)
    .reaches(long_passes)
  prove long_passes == passes
}

fn Ranker.pixel(
  self,
  decoder: Decoder,
  given: Escape<N>,
  x: Place,
  is_foreseen: Bool,
) -> (Decoder, (Ranker<N, n>, Escape<N>, N))? {
  var ranker = copy self, coder = copy decoder, escape = copy given
  color = ranker.code_pixel(edit coder, edit escape, x, is_foreseen)
  (coder, (ranker, escape, color))
}

proof fn pixels_agree<N: Unsigned, n>(
  ranker: Ranker<N, n>,
  escape: Escape<N>,
  x: Place,
  is_foreseen: Bool,
  short: Decoder,
  long: Decoder,
) {
  about ranker.mark(short, (escape, x, is_foreseen)), ranker.mark(long, (escape, x, is_foreseen))

  require short.keeps_up_with(long)

  claim agree(
    ranker.pixel(short, escape, x, is_foreseen),
    ranker.pixel(long, escape, x, is_foreseen),
  )

  if not are_comparable(
    ranker.pixel(short, escape, x, is_foreseen),
    ranker.pixel(long, escape, x, is_foreseen),
  ) {
    return
  }

  unfold Ranker.code_pixel
  whole = ranker.whole_history.followers(ranker.outlook.whole_keys[x])
  cases whole.has_streak(sure_streak), whole.has_streak(longest_streak), is_foreseen
}

fn Ranker.stretch<N: Unsigned, n, C: Coder>(
  self,
  decoder: C,
  given: Escape<N>,
  from: Place,
  size: SpanSize,
  foreseen: Int,
) -> (C, (Ranker<N, n>, Escape<N>, Int, SpanSize))? {
  var ranker = copy self, coder = copy decoder, escape = copy given, foreseen_from = foreseen
  end = ranker.code_from(edit coder, edit escape, from, size, edit foreseen_from)
  (coder, (ranker, escape, foreseen_from, end))
}

proof fn stretches_agree<N: Unsigned, n>(
  ranker: Ranker<N, n>,
  escape: Escape<N>,
  from: Place,
  size: SpanSize,
  foreseen: Int,
  short: Decoder,
  long: Decoder,
) {
  about ranker.mark(short, (escape, from, size, foreseen)),
    ranker.mark(long, (escape, from, size, foreseen))

  require short.keeps_up_with(long)

  claim agree(
    ranker.stretch(short, escape, from, size, foreseen),
    ranker.stretch(long, escape, from, size, foreseen),
  )

  if not are_comparable(
    ranker.stretch(short, escape, from, size, foreseen),
    ranker.stretch(long, escape, from, size, foreseen),
  ) {
    return
  }

  unfold Ranker.code_from
}

// What `code_pixels` leaves, if it has got as far as this pixel.
spec fn Ranker.pixels_from<N: Unsigned, n, C: Coder>(
  self,
  coder: C,
  escape: Escape<N>,
  x: SpanSize,
  size: SpanSize,
  foreseen: Int,
) -> (C, (Ranker<N, n>, Escape<N>))? {
  decreases size - x
  claim if result is some((after, _)) { after.bytes_unseen() <= coder.bytes_unseen() }

  if x >= size { return (coder, (self, escape)) }
  (next_coder, (ranker, next_escape, next_foreseen, next_x)) =
    try @stretch(coder, escape, x, size, foreseen)
  ranker.pixels_from(next_coder, next_escape, next_x, size, next_foreseen)
}

proof fn all_pixels_agree<N: Unsigned, n>(
  ranker: Ranker<N, n>,
  escape: Escape<N>,
  x: SpanSize,
  size: SpanSize,
  foreseen: Int,
  short: Decoder,
  long: Decoder,
) {
  about ranker.pixels_from(short, escape, x, size, foreseen),
    ranker.pixels_from(long, escape, x, size, foreseen)

  require short.keeps_up_with(long)
  decreases size - x

  claim agree(
    ranker.pixels_from(short, escape, x, size, foreseen),
    ranker.pixels_from(long, escape, x, size, foreseen),
  )

  if x >= size { return }
  if ranker.stretch(short, escape, x, size, foreseen) is some((next_short, next))
      and ranker.stretch(long, escape, x, size, foreseen) is some((next_long, same)) {
    (next_ranker, next_escape, next_foreseen, next_x) = next
    if next_short.has_run_out() { return }

    all_pixels_agree(next_ranker, next_escape, next_x, size, next_foreseen, next_short, next_long)
  }
}

fn Ranker.span(
  self,
  decoder: Decoder,
  given: Escape<N>,
  size: SpanSize,
  looks_ahead: Bool,
) -> (Decoder, (Ranker<N, n>, Escape<N>))? {
  var ranker = copy self, coder = copy decoder, escape = copy given
  ranker.code_span(edit coder, edit escape, size, looks_ahead)
  (coder, (ranker, escape))
}

pub proof fn spans_agree<N: Unsigned, n>(
  ranker: Ranker<N, n>,
  escape: Escape<N>,
  size: SpanSize,
  ahead: Bool,
  short: Decoder,
  long: Decoder,
) {
  about ranker.mark(short, (escape, size, ahead)), ranker.mark(long, (escape, size, ahead))

  require short.keeps_up_with(long)

  claim agree(ranker.span(short, escape, size, ahead), ranker.span(long, escape, size, ahead))

  if not are_comparable(
    ranker.span(short, escape, size, ahead),
    ranker.span(long, escape, size, ahead),
  ) {
    return
  }

  unfold Ranker.code_span
}
