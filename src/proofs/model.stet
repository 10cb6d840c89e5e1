// Proves that a row is decoded the same whatever follows the bytes that it took.
// src/proofs/arithmetic.stet explains how.
part of model

spec fn Model.mark<N: Unsigned, A: Exact, C: Coder>(self, coder: C, _arguments: A) -> Int {
  opaque

  claim result == coder.bytes_unseen()

  coder.bytes_unseen()
}

pub fn Model.after_regions(self, decoder: Decoder) -> (Decoder, Model<N>)? {
  var model = copy self, coder = copy decoder
  model.code_regions(edit coder, none)
  (coder, model)
}

proof fn regions_agree_so_far<N: Unsigned>(
  model: Model<N>,
  short: Decoder,
  long: Decoder,
  pass: Int,
) {
  require short.keeps_up_with(long),
    are_comparable(model.after_regions(short), model.after_regions(long))
  require pass >= 0, Model.code_regions<N, Decoder>.given(model, short, none).reaches(pass)
  require not Model.code_regions<N, Decoder>.given(model, short, none)
    .after(pass).coder
    .has_run_out()
  decreases pass
  claim pass <= Model.code_regions<N, Decoder>.given(model, long, none).passes()
  claim Model.code_regions<N, Decoder>.given(model, short, none)
      .after(pass).coder
      .keeps_up_with(Model.code_regions<N, Decoder>.given(model, long, none).after(pass).coder)
    and Model.code_regions<N, Decoder>.given(model, short, none).after(pass).self
      == Model.code_regions<N, Decoder>.given(model, long, none).after(pass).self
    and Model.code_regions<N, Decoder>.given(model, short, none).after(pass).left
      == Model.code_regions<N, Decoder>.given(model, long, none).after(pass).left

  unfold Model.code_regions
  if pass == 0 { return }
  prove Model.code_regions<N, Decoder>.given(model, short, none).reaches(pass - 1)
  regions_agree_so_far(model, short, long, pass - 1)
  prove Model.code_regions<N, Decoder>.given(model, long, none).reaches(pass)
}

proof fn regions_agree_at_end<N: Unsigned>(model: Model<N>, short: Decoder, long: Decoder) {
  require short.keeps_up_with(long)
  claim agree(model.after_regions(short), model.after_regions(long))

  if not are_comparable(model.after_regions(short), model.after_regions(long)) { return }
  unfold Model.code_regions
  passes = Model.code_regions<N, Decoder>.given(model, short, none).passes()
  prove Model.code_regions<N, Decoder>.given(model, short, none).reaches(passes)
    and not Model.code_regions<N, Decoder>.given(model, short, none).reaches(passes + 1)
  regions_agree_so_far(model, short, long, passes)
  prove not Model.code_regions<N, Decoder>.given(model, long, none).reaches(passes + 1)
  long_passes = Model.code_regions<N, Decoder>.given(model, long, none).passes()
  prove every later in passes + 1..long_passes + 1 {
    not Model.code_regions<N, Decoder>.given(model, long, none).reaches(later)
  }

  prove Model.code_regions<N, Decoder>.given(model, long, none).reaches(long_passes)
  prove long_passes == passes
}

pub proof fn regions_agree<N: Unsigned>(model: Model<N>, short: Decoder, long: Decoder) {
  require short.keeps_up_with(long)
  claim agree(model.after_regions(short), model.after_regions(long))

  regions_agree_at_end(model, short, long)
}

fn Model.after_flat_spans(
  self,
  decoder: Decoder,
  first: Size,
  given: List<Cost>,
) -> (Decoder, (Model<N>, List<Cost>, (Size, Bool)))? {
  var model = copy self, coder = copy decoder, costs = copy given
  stop = model.code_flat_spans(edit coder, first, edit costs)
  (coder, (model, costs, stop))
}

proof fn flat_spans_agree_so_far<N: Unsigned>(
  model: Model<N>,
  first: Size,
  costs: List<Cost>,
  short: Decoder,
  long: Decoder,
  pass: Int,
) {
  require short.keeps_up_with(long),
    are_comparable(
      model.after_flat_spans(short, first, costs),
      model.after_flat_spans(long, first, costs),
    )
  require pass >= 0,
    Model.code_flat_spans<N, Decoder>.given(model, short, first, costs).reaches(pass)
  require not Model.code_flat_spans<N, Decoder>.given(model, short, first, costs)
    .after(pass).coder
    .has_run_out()
  decreases pass
  claim pass <= Model.code_flat_spans<N, Decoder>.given(model, long, first, costs).passes()
  claim Model.code_flat_spans<N, Decoder>.given(model, short, first, costs)
      .after(pass).coder
      .keeps_up_with(
        Model.code_flat_spans<N, Decoder>.given(model, long, first, costs).after(pass).coder
      )
    and Model.code_flat_spans<N, Decoder>.given(model, short, first, costs).after(pass).self
      == Model.code_flat_spans<N, Decoder>.given(model, long, first, costs).after(pass).self
    and Model.code_flat_spans<N, Decoder>.given(model, short, first, costs).after(pass).costs
      == Model.code_flat_spans<N, Decoder>.given(model, long, first, costs).after(pass).costs

  unfold Model.code_flat_spans
  if pass == 0 { return }
  prove Model.code_flat_spans<N, Decoder>.given(model, short, first, costs).reaches(pass - 1)
  flat_spans_agree_so_far(model, first, costs, short, long, pass - 1)
  prove Model.code_flat_spans<N, Decoder>.given(model, long, first, costs).reaches(pass)
}

proof fn flat_spans_agree<N: Unsigned>(
  model: Model<N>,
  first: Size,
  costs: List<Cost>,
  short: Decoder,
  long: Decoder,
) {
  about model.mark(short, (first, costs)), model.mark(long, (first, costs))

  require short.keeps_up_with(long)

  claim agree(
    model.after_flat_spans(short, first, costs),
    model.after_flat_spans(long, first, costs),
  )

  if not are_comparable(
    model.after_flat_spans(short, first, costs),
    model.after_flat_spans(long, first, costs),
  ) {
    return
  }

  unfold Model.code_flat_spans
  passes = Model.code_flat_spans<N, Decoder>.given(model, short, first, costs).passes()
  prove Model.code_flat_spans<N, Decoder>.given(model, short, first, costs).reaches(passes)
    and not Model.code_flat_spans<N, Decoder>.given(model, short, first, costs).reaches(passes + 1)
  flat_spans_agree_so_far(model, first, costs, short, long, passes)
  prove not Model.code_flat_spans<N, Decoder>.given(model, long, first, costs).reaches(passes + 1)
  long_passes = Model.code_flat_spans<N, Decoder>.given(model, long, first, costs).passes()
  prove every later in passes + 1..long_passes + 1 {
    not Model.code_flat_spans<N, Decoder>.given(model, long, first, costs).reaches(later)
  }

  prove Model.code_flat_spans<N, Decoder>.given(model, long, first, costs).reaches(long_passes)
  prove long_passes == passes
}

spec fn span_mark<N: Unsigned, n, A: Exact, C: Coder>(
  _ranker: Ranker<N, n>,
  coder: C,
  _arguments: A,
) -> Int {
  opaque

  claim result == coder.bytes_unseen()

  coder.bytes_unseen()
}

type SpanState<N: Unsigned> = (Window<N>, Box<Guesser<N>>?, Escape<N>)

fn after_span<N: Unsigned, n>(
  given: Ranker<N, n>,
  decoder: Decoder,
  state: SpanState<N>,
  column: Size,
) -> (Decoder, (Ranker<N, n>, SpanState<N>))? {
  var ranker = copy given, coder = copy decoder
  var (window, guesses, escape) = copy state
  code_span(edit ranker, edit window, edit guesses, edit coder, edit escape, column)
  (coder, (ranker, (window, guesses, escape)))
}

proof fn ranked_spans_agree<N: Unsigned, n>(
  ranker: Ranker<N, n>,
  window: Window<N>,
  guesses: Box<Guesser<N>>?,
  escape: Escape<N>,
  column: Size,
  short: Decoder,
  long: Decoder,
) {
  about span_mark(ranker, short, (window, guesses, escape, column)),
    span_mark(ranker, long, (window, guesses, escape, column))

  require short.keeps_up_with(long)

  claim agree(
    after_span(ranker, short, (window, guesses, escape), column),
    after_span(ranker, long, (window, guesses, escape), column),
  )

  if not are_comparable(
    after_span(ranker, short, (window, guesses, escape), column),
    after_span(ranker, long, (window, guesses, escape), column),
  ) {
    return
  }

  unfold code_span
}

pub fn Model.on_next_row(self) -> Model<N>? {
  var model = copy self
  model.start_row()
  model
}

pub fn Model.after_row(self, decoder: Decoder) -> (Decoder, Model<N>)? {
  var model = copy self, coder = copy decoder, no_costs = List<Cost>()
  model.code_row(edit coder, edit no_costs)
  (coder, model)
}

proof fn rows_agree_so_far<N: Unsigned>(model: Model<N>, short: Decoder, long: Decoder, pass: Int) {
  require short.keeps_up_with(long), are_comparable(model.after_row(short), model.after_row(long))
  require pass >= 0, Model.code_row<N, Decoder>.given(model, short, []).reaches(pass)
  require not Model.code_row<N, Decoder>.given(model, short, []).after(pass).coder.has_run_out()
  decreases pass
  claim pass <= Model.code_row<N, Decoder>.given(model, long, []).passes()
  claim Model.code_row<N, Decoder>.given(model, short, [])
      .after(pass).coder
      .keeps_up_with(Model.code_row<N, Decoder>.given(model, long, []).after(pass).coder)
    and Model.code_row<N, Decoder>.given(model, short, []).after(pass).self
      == Model.code_row<N, Decoder>.given(model, long, []).after(pass).self
    and Model.code_row<N, Decoder>.given(model, short, []).after(pass).column
      == Model.code_row<N, Decoder>.given(model, long, []).after(pass).column
    and Model.code_row<N, Decoder>.given(model, short, []).after(pass).costs
      == Model.code_row<N, Decoder>.given(model, long, []).after(pass).costs

  unfold Model.code_row
  if pass == 0 { return }
  prove Model.code_row<N, Decoder>.given(model, short, []).reaches(pass - 1)
  rows_agree_so_far(model, short, long, pass - 1)
  prove Model.code_row<N, Decoder>.given(model, long, []).reaches(pass)
}

proof fn rows_agree_at_end<N: Unsigned>(model: Model<N>, short: Decoder, long: Decoder) {
  require short.keeps_up_with(long)
  claim agree(model.after_row(short), model.after_row(long))

  if not are_comparable(model.after_row(short), model.after_row(long)) { return }
  unfold Model.code_row
  passes = Model.code_row<N, Decoder>.given(model, short, []).passes()
  prove Model.code_row<N, Decoder>.given(model, short, []).reaches(passes)
    and not Model.code_row<N, Decoder>.given(model, short, []).reaches(passes + 1)
  rows_agree_so_far(model, short, long, passes)
  prove not Model.code_row<N, Decoder>.given(model, long, []).reaches(passes + 1)
  long_passes = Model.code_row<N, Decoder>.given(model, long, []).passes()
  prove every later in passes + 1..long_passes + 1 {
    not Model.code_row<N, Decoder>.given(model, long, []).reaches(later)
  }

  prove Model.code_row<N, Decoder>.given(model, long, []).reaches(long_passes)
  prove long_passes == passes
}

pub proof fn rows_agree<N: Unsigned>(model: Model<N>, short: Decoder, long: Decoder) {
  require short.keeps_up_with(long)
  claim agree(model.after_row(short), model.after_row(long))

  rows_agree_at_end(model, short, long)
}
