// The proofreader decodes the start of a body before the rest is written. The lemmas in this folder
// prove that it gets what `unpack` will get from the whole body.
//
// Each takes one function that decodes, and runs it twice: with a `short` decoder, and with a
// `long` one that has more input. Unless the short one runs out, the two `agree`. This file starts
// with one bit, and src/proofs/coding.stet ends with a row. A function in between has:
// - A wrapper that runs it on copies, since a claim can't edit anything.
// - A claim that it never goes back in the input. That names the call's arguments in a `mark`,
//   which lets the lemma's `about` find the call in a caller's proof.
// - If it loops, a lemma `_so_far`, which compares the two runs pass by pass. That has to list each
//   variable that the loop changes.
//
// A proof can't name the run of a loop that reaches a `proved require`, so this code has none.
part of arithmetic

pub spec fn Decoder.has_run_out(self) -> Bool { @position > @input.size }

// Whether `longer` is this decoder, with more input.
pub spec fn Decoder.keeps_up_with(self, longer: Decoder) -> Bool {
  @paused() == longer.paused() and @input.is_prefix_of(longer.input)
}

// The decoder once it has shifted out the settled bytes, and shifted in as many of its input.
spec fn refilled(
  interval: Interval,
  value: u32,
  input: [u8],
  position: Int,
) -> (Interval, u32, Int) {
  decreases interval.shared_bits()
  claim result.2 >= position

  if not interval.is_top_byte_settled() { return (interval, value, position) }
  var shifted = interval
  _ = shifted.shift()
  next = if position <= input.size + lookahead { position + 1 } else { position }
  refilled(shifted, (value <<% 8) | u32(input.get(position) else 0), input, next)
}

proof fn refills_agree(interval: Interval, value: u32, short: [u8], long: [u8], position: Int) {
  require short.is_prefix_of(long), refilled(interval, value, short, position).2 <= short.size
  claim refilled(interval, value, short, position) == refilled(interval, value, long, position)
}

// Whether decoding one bit gives this one, and leaves the decoder as `after`.
pub spec fn Decoder.leads_to(self, chance: Chance, bit: Bool, after: Decoder) -> Bool {
  opaque

  split = @interval.split(chance)
  var interval = @interval
  interval.narrow(split, bit)
  bit == (@value <= split)
    and after.input == @input
    and (after.interval, after.value, after.position)
      == refilled(interval, @value, @input, @position)
}

pub proof fn bits_agree(
  short: Decoder,
  long: Decoder,
  chance: Chance,
  bit: Bool,
  long_bit: Bool,
  after: Decoder,
  long_after: Decoder,
) {
  about short.leads_to(chance, bit, after), long.leads_to(chance, long_bit, long_after)

  require short.leads_to(chance, bit, after), long.leads_to(chance, long_bit, long_after)
  require short.keeps_up_with(long), not after.has_run_out()

  claim bit == long_bit and after.keeps_up_with(long_after)

  split = short.interval.split(chance)
  interval = if bit {
    Interval { low: short.interval.low, high: split }
  } else {
    Interval { low: split + 1, high: short.interval.high }
  }

  refills_agree(interval, short.value, short.input, long.input, short.position)
}

// Whether two decodings have got to the same state, or else the first has run past its input.
pub spec fn agree<S: Exact>(short: (Decoder, S)?, long: (Decoder, S)?) -> Bool {
  (some((first, state)), some((second, same_state))) = (short, long) else return true
  first.has_run_out() or (first.keeps_up_with(second) and identical(state, same_state))
}

// Whether both decodings returned, and the first stayed within its input.
pub spec fn are_comparable<S: Exact>(short: (Decoder, S)?, long: (Decoder, S)?) -> Bool {
  short is some((decoder, _)) and not decoder.has_run_out() and long is not none
}
