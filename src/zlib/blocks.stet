// Writes literals and matches as a DEFLATE block.
import cursor/low_bits { Writer }
import ./format { Range, end_of_block }
import ./huffman { Length }

pub type Token = literal(u8) | repeat(length: u16, distance: u16)

// Far more than a block should have. It keeps the sums here from overflowing.
const max_tokens = 1 << 30

type Count = Int where 0 <= it <= max_tokens

// The block brings its own codes, unless the fixed ones make it shorter.
pub fn write(tokens: [Token], is_last: Bool, edit out: Writer) {
  proved require tokens.size < max_tokens
  claim never panics

  var literal_counts = List.filled(format.literal_symbols, Count(0))
  var distance_counts = List.filled(format.distance_symbols, Count(0))
  literal_counts[end_of_block] = 1
  for token in tokens {
    match token {
      :literal(byte) => literal_counts[byte] += 1
      :repeat(length, distance) => {
        literal_counts[end_of_block + 1 + symbol_for(format.length_ranges, length)] += 1
        distance_counts[symbol_for(format.distance_ranges, distance)] += 1
      }
    }
  }

  out.put(Int(is_last), 1)
  fixed_cost = fixed_literals.cost(literal_counts) + fixed_distances.cost(distance_counts)
  if Code.best_for(literal_counts, huffman.max_length) is some(literals)
      and Code.best_for(distance_counts, huffman.max_length) is some(distances)
      and describe(literals, distances) is some(description)
      and description.sum(field => Int(field.bits))
          + literals.cost(literal_counts)
          + distances.cost(distance_counts)
        < fixed_cost {
    out.put(2, 2)
    for field in description { out.put(field.value, field.bits) }
    put_tokens(tokens, literals, distances, edit out)
  } else {
    out.put(1, 2)
    put_tokens(tokens, fixed_literals, fixed_distances, edit out)
  }
}

// An empty stored block, which ends on a whole byte.
pub fn write_padding(edit out: Writer) {
  out.put(0, 3)
  out.align()
  out.put(0xffff_0000, 32)
}

fn put_tokens(tokens: [Token], literals: Code, distances: Code, edit out: Writer) {
  for token in tokens {
    match token {
      :literal(byte) => literals.put(byte, edit out)
      :repeat(length, distance) => {
        literals.put_in_range(end_of_block + 1, format.length_ranges, length, edit out)
        distances.put_in_range(0, format.distance_ranges, distance, edit out)
      }
    }
  }

  literals.put(end_of_block, edit out)
}

fn symbol_for(ranges: [Range], value: u16) -> Size {
  ranges[1..].partition_point(range => range.first <= value)
}

type Code { lengths: List<Length>, codes: List<u16> } where codes.size == lengths.size

const fixed_literals = Code.of(format.fixed_literal_lengths) else panic("it's complete")
const fixed_distances = Code.of(format.fixed_distance_lengths) else panic("it's complete")

fn Code.of(take lengths: List<Length>) -> Code? {
  Code { codes: try huffman.codes_for(lengths), lengths }
}

// Huffman's code for symbols that come this often, or one near it with no code above the limit. A
// tree's code is always complete, but that's checked and not proved.
fn Code.best_for(counts: [Count], limit: Length) -> Code? {
  proved require 2 <= counts.size <= huffman.max_symbols
  claim never panics
  claim if result is some(code) { code.lengths.size == counts.size }

  // Some readers refuse a code of fewer than two symbols.
  var weights = copy counts
  for symbol in 0..2 {
    if weights.count(weight => weight > 0) < 2 { weights[symbol] = max(weights[symbol], 1) }
  }

  // More even weights make a flatter tree, and by the last round they're all the same.
  for _ in 0..max_tokens.bit_width() {
    if depths_in_tree(weights, limit) is some(depths) { return Code.of(depths) }
    for edit weight in weights { weight = weight.ceil_div(2) }
  }

  none
}

// Joins the two lightest trees until there's just one. It's none if that's deeper than the limit.
fn depths_in_tree(weights: [Count], limit: Length) -> List<Length>? {
  proved require 1 <= weights.size <= huffman.max_symbols
  claim never panics
  claim if result is some(depths) { depths.size == weights.size }

  // A tree is known by one of its symbols, and the others' totals are 0.
  var totals = weights.map(weight => Size(weight)), depths = List.filled(weights.size, Length(0))
  var trees = List.filled_by(weights.size, symbol => symbol)
  for _ in 1..weights.count(weight => weight > 0) {
    invariant totals.sum() <= weights.size * max_tokens

    first = lightest(totals)
    moved = replace(edit totals[first], 0)
    second = lightest(totals)
    totals[second] += moved
    for symbol in 0..weights.size {
      if trees[symbol] != first and trees[symbol] != second { continue }
      if depths[symbol] >= limit { return none }
      (trees[symbol], depths[symbol]) = (second, depths[symbol] + 1)
    }
  }

  depths
}

fn lightest(totals: [Size]) -> Size {
  totals.find_min_by(total => (total == 0, total)) else panic("there are symbols")
}

fn Code.cost(self, counts: [Count]) -> Size {
  proved require counts.size <= @lengths.size <= huffman.max_symbols
  claim never panics

  var bits = 0
  for symbol, count in counts { bits += count * @lengths[symbol] }

  bits
}

inline fn Code.put(self, symbol: Int, edit out: Writer) {
  out.put(@codes[symbol], @lengths[symbol])
}

fn Code.put_in_range(self, first_symbol: Int, ranges: [Range], value: u16, edit out: Writer) {
  symbol = symbol_for(ranges, value)
  @put(first_symbol + symbol, edit out)
  out.put(Int(value) - ranges[symbol].first, ranges[symbol].extra_bits)
}

data Field { value: Int, bits: u8 } where bits <= 15

// What tells a reader a block's own codes.
fn describe(literals: Code, distances: Code) -> List<Field>? {
  proved require literals.lengths.size + distances.lengths.size <= 2 * huffman.max_symbols
  claim never panics
  claim if result is some(fields) { fields.size <= 2000 }

  literal_lengths = without_last_zeros(literals.lengths)
  distance_lengths = without_last_zeros(distances.lengths)
  steps = steps_for(literal_lengths.list() + distance_lengths.list())
  counts = List.filled_by(19, symbol => Count(steps.count(step => step.symbol == symbol)))
  code = try Code.best_for(counts, 7)
  in_order = format.description_order.map(symbol => code.lengths[symbol])
  described = without_last_zeros(in_order)

  var fields: List<Field> = [
    Field { value: literal_lengths.size - 257, bits: 5 },
    Field { value: distance_lengths.size - 1, bits: 5 },
    Field { value: described.size - 4, bits: 4 },
  ]

  for length in described { fields.push(Field { value: length, bits: 3 }) }
  for step in steps {
    fields.push(Field { value: code.codes[step.symbol], bits: code.lengths[step.symbol] })
    fields.push(step.extra)
  }

  fields
}

fn without_last_zeros(lengths: [Length]) -> [Length] {
  last = lengths.find_last_where(length => length > 0) else return []
  lengths[..=last]
}

// A symbol up to 15 is a length, 16 repeats the last length, and 17 and 18 are runs of zeros.
data Step { symbol: format.DescriptionSymbol, extra: Field = Field { value: 0, bits: 0 } }

fn steps_for(lengths: [Length]) -> List<Step> {
  claim never panics
  claim result.size <= lengths.size

  var steps = List<Step>(), at = 0
  while at < lengths.size {
    length = lengths[at]
    run = lengths[at..].find_where(other => other != length) else lengths.size - at
    (step, covered) = if length == 0 and run >= 11 {
      (Step { symbol: 18, extra: Field { value: min(run, 138) - 11, bits: 7 } }, min(run, 138))
    } else if length == 0 and run >= 3 {
      (Step { symbol: 17, extra: Field { value: run - 3, bits: 3 } }, run)
    } else if run >= 3 and lengths.get(at - 1) == length {
      (Step { symbol: 16, extra: Field { value: min(run, 6) - 3, bits: 2 } }, min(run, 6))
    } else {
      (Step { symbol: length }, 1)
    }

    steps.push(step)
    at += covered
  }

  steps
}
