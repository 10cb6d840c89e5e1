// The last step of the proof that src/proofs/arithmetic.stet explains.
part of coding

// A row that was decoded within the start of a body is decoded the same from all of it.
pub proof fn row_ignores_unseen_bytes<N: Unsigned>(reader: Reader<N>, start: [u8], body: [u8]) {
  require start.is_prefix_of(body)
  require reader.after_row(start) is some(after) and after.bytes_seen() <= start.size
  claim reader.after_row(body) is none or reader.after_row(body) == reader.after_row(start)

  if reader.after_row(body) is none { return }
  (short, long) = (reader.decoder_on(start), reader.decoder_on(body))
  prove not short.has_run_out()
  prove short.keeps_up_with(long)
  model.regions_agree(reader.model, short, long)
  if reader.before_pixels(short) is some((next_short, next_model))
      and reader.before_pixels(long) is some((next_long, same_model))
      and next_model.on_next_row() is some(ready) {
    prove ready.after_row(next_short) is some((last, _)) and not last.has_run_out()
    prove not next_short.has_run_out()
    prove next_short.keeps_up_with(next_long) and same_model == next_model
    prove ready.after_row(next_long) is not none
    model.rows_agree(ready, next_short, next_long)
  }
}

spec fn Reader.before_pixels(self, decoder: Decoder) -> (Decoder, Model<N>)? {
  if @rows_read % region_side == 0 { @model.after_regions(decoder) } else { (decoder, @model) }
}
