// Writes literals and matches as a DEFLATE block.
import cursor/low_bits { Writer }
import ./format { Range, end_of_block }
import ./huffman { Length }

pub type Token = literal(u8) | repeat(length: u16, distance: u16)

// The block brings its own codes, unless the fixed ones make it shorter.
pub fn write(tokens: [Token], is_last: Bool, edit out: Writer) {
  var literal_counts = List.filled(format.literal_symbols, 0)
  var distance_counts = List.filled(format.distance_symbols, 0)
  literal_counts[end_of_block] = 1
  for token in tokens {
    match token {
      :literal(byte) => literal_counts[byte] += 1
      :repeat(length, distance) => {
        literal_counts[end_of_block + 1 + symbol_for(format.length_ranges, length)] += 1
        distance_counts[symbol_for(format.distance_ranges, distance)] += 1
      }
    }
  }

  literals = Code.best_for(literal_counts, huffman.max_length)
  distances = Code.best_for(distance_counts, huffman.max_length)
  var description = Writer.new()
  describe(literals, distances, edit description)
  own_cost = 8 * description.out.size
    + description.pending
    + literals.cost(literal_counts)
    + distances.cost(distance_counts)

  out.put(Int(is_last), 1)
  if own_cost < fixed_literals.cost(literal_counts) + fixed_distances.cost(distance_counts) {
    out.put(2, 2)
    describe(literals, distances, edit out)
    put_tokens(tokens, literals, distances, edit out)
  } else {
    out.put(1, 2)
    put_tokens(tokens, fixed_literals, fixed_distances, edit out)
  }
}

// An empty stored block, which ends on a whole byte.
pub fn write_padding(edit out: Writer) {
  out.put(0, 3)
  out.align()
  out.put(0xffff_0000, 32)
}

fn put_tokens(tokens: [Token], literals: Code, distances: Code, edit out: Writer) {
  for token in tokens {
    match token {
      :literal(byte) => literals.put(byte, edit out)
      :repeat(length, distance) => {
        literals.put_in_range(end_of_block + 1, format.length_ranges, length, edit out)
        distances.put_in_range(0, format.distance_ranges, distance, edit out)
      }
    }
  }

  literals.put(end_of_block, edit out)
}

fn symbol_for(ranges: [Range], value: u16) -> Size {
  ranges.partition_point(range => range.first <= value) - 1
}

type Code { lengths: List<Length>, codes: List<u16> }

const fixed_literals = Code.of(format.fixed_literal_lengths)
const fixed_distances = Code.of(format.fixed_distance_lengths)

fn Code.of(take lengths: List<Length>) -> Code {
  Code { codes: huffman.codes_for(lengths) else panic("a bug: a code isn't complete"), lengths }
}

// Huffman's code for symbols that come this often, or one near it with no code above the limit.
fn Code.best_for(counts: [Int], limit: Length) -> Code {
  // Some readers refuse a code of fewer than two symbols.
  var weights = copy counts
  for symbol in 0..2 {
    if weights.count(weight => weight > 0) < 2 { weights[symbol] = max(weights[symbol], 1) }
  }

  loop {
    depths = depths_in_tree(weights)
    if depths.all(depth => depth <= limit) { return Code.of(depths.map(depth => Length(depth))) }

    // More even weights make a flatter tree.
    for edit weight in weights { weight = weight.ceil_div(2) }
  }
}

data Tree { weight: Int, symbols: List<Int> }

fn depths_in_tree(weights: [Int]) -> List<Int> {
  var depths = List.filled(weights.size, 0), trees = List<Tree>()
  for symbol, weight in weights {
    if weight > 0 { trees.push(Tree { weight, symbols: [symbol] }) }
  }

  trees.sort_by(tree => -tree.weight)
  while trees.pop() is some(first) and trees.pop() is some(second) {
    joined = Tree { weight: first.weight + second.weight, symbols: first.symbols + second.symbols }
    for symbol in joined.symbols { depths[symbol] += 1 }
    trees.insert(trees.partition_point(tree => tree.weight > joined.weight), joined)
  }

  depths
}

fn Code.cost(self, counts: [Int]) -> Int {
  var bits = 0
  for symbol, count in counts { bits += count * @lengths[symbol] }
  bits
}

inline fn Code.put(self, symbol: Int, edit out: Writer) {
  out.put(@codes[symbol], @lengths[symbol])
}

fn Code.put_in_range(self, first_symbol: Int, ranges: [Range], value: u16, edit out: Writer) {
  symbol = symbol_for(ranges, value)
  @put(first_symbol + symbol, edit out)
  out.put(value - ranges[symbol].first, ranges[symbol].extra_bits)
}

fn describe(literals: Code, distances: Code, edit out: Writer) {
  literal_lengths = without_last_zeros(literals.lengths)
  distance_lengths = without_last_zeros(distances.lengths)
  steps = steps_for(literal_lengths.list() + distance_lengths.list())
  counts = List.filled_by(19, symbol => steps.count(step => step.symbol == symbol))
  code = Code.best_for(counts, 7)
  in_order = format.description_order.map(symbol => code.lengths[symbol])
  described = without_last_zeros(in_order)

  out.put(literal_lengths.size - 257, 5)
  out.put(distance_lengths.size - 1, 5)
  out.put(described.size - 4, 4)
  for length in described { out.put(length, 3) }
  for step in steps {
    code.put(step.symbol, edit out)
    out.put(step.extra, step.extra_bits)
  }
}

fn without_last_zeros(lengths: [Length]) -> [Length] {
  lengths[..=(lengths.find_last_where(length => length > 0) else panic("a code has symbols"))]
}

// A symbol up to 15 is a length, 16 repeats the last length, and 17 and 18 are runs of zeros.
data Step { symbol: Int, extra: Int = 0, extra_bits: Int = 0 }

fn steps_for(lengths: [Length]) -> List<Step> {
  var steps = List<Step>(), at = 0
  while at < lengths.size {
    length = lengths[at]
    run = lengths[at..].find_where(other => other != length) else lengths.size - at
    (step, covered) = if length == 0 and run >= 11 {
      (Step { symbol: 18, extra: min(run, 138) - 11, extra_bits: 7 }, min(run, 138))
    } else if length == 0 and run >= 3 {
      (Step { symbol: 17, extra: run - 3, extra_bits: 3 }, run)
    } else if run >= 3 and lengths.get(at - 1) == length {
      (Step { symbol: 16, extra: min(run, 6) - 3, extra_bits: 2 }, min(run, 6))
    } else {
      (Step { symbol: length }, 1)
    }

    steps.push(step)
    at += covered
  }

  steps
}
