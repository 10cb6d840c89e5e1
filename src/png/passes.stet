// Reads one pass of a PNG's pixel data. An interlaced picture has seven, and any other has one.
//
// A row can take 128 MB, so a pass holds just one, and replaces it a span of columns at a time.
import /src/picture { max_color_size }
import /src/zlib/inflater { Inflater }
import ./buffers { fill, resize }
import ./filters { Filter }
import ./header { Columns, Header }
import ./problem { Problem }
import ./samples

type Offset = Int where 0 <= it <= 4
type Step = Int where 1 <= it <= 8

// Which of the picture's pixels a pass has.
pub table Pattern | left: Offset | top: Offset | across: Step | down: Step {
  whole           | 0            | 0           | 1            | 1
  first           | 0            | 0           | 8            | 8
  second          | 4            | 0           | 8            | 8
  third           | 0            | 4           | 4            | 8
  fourth          | 2            | 0           | 4            | 4
  fifth           | 0            | 2           | 2            | 4
  sixth           | 1            | 0           | 2            | 2
  seventh         | 0            | 1           | 1            | 2
}

pub fn Pattern.columns_before(self, x: Columns) -> Columns { (x - @left + @across - 1) / @across }

pub fn Pattern.has_row(self, y: Size) -> Bool { y % @down == @top }

// How many bytes the pass has, once they're decompressed.
pub fn Pattern.size_in(self, header: Header) -> Size {
  columns = @columns_before(header.width)
  rows = (header.height - @top + @down - 1) / @down
  if columns == 0 { 0 } else { rows * (1 + header.size_of(columns)) }
}

pub type Pass {
  pub readonly pattern: Pattern,
  pub inflater: Inflater,
  pub readonly header: Header,
  line: List<u8>,  // The start of this row, and the rest of the one above.
  filter: Filter = :plain,
  // The latest span and the one above it, each after a margin of one pixel. They start with enough
  // for any picture's.
  span: List<u8> = List.filled(max_color_size, u8(0)),
  above: List<u8> = List.filled(max_color_size, u8(0)),
}
  claim @line.size == @header.size_of(@pattern.columns_before(@header.width))
  claim min(@span.size, @above.size) >= @header.shape().color_size()

// The inflater has to be at the start of the pass.
pub fn Pass.new(header: Header, pattern: Pattern, take inflater: Inflater) -> Pass {
  line = List.filled(header.size_of(pattern.columns_before(header.width)), u8(0))
  Pass { pattern, inflater, header, line }
}

// Sets `pixels` to a row's next columns, unless the input doesn't have them yet. Columns are
// counted within the pass.
pub fn Pass.read(
  edit self,
  input: [u8],
  first: Columns,
  count: Columns,
  edit pixels: List<u8>,
) -> Bool fails Problem {
  proved require first % 8 == 0, count >= 1, first + count <= @pattern.columns_before(@header.width)
  claim never panics
  claim terminates
  claim if succeeds and result { pixels.size == count * @header.shape().color_size() }
  claim if succeeds and not result { pixels == old pixels }

  (at, size) = (@header.size_of(first), @header.size_of(count))
  filter_size = Int(at == 0)
  if not fill(edit @inflater, input, u32(filter_size + size)) { return false }

  margin = @header.shape().color_size()
  if at == 0 {
    @filter = Filter.all.get(@inflater.ready()[0]) else fail :bad_filter
    @span.grow_by(margin, 0)
    @above.grow_by(margin, 0)
  }

  @span.remove_range(0, @span.size - margin)
  @above.remove_range(0, @above.size - margin)
  @span.grow_by(size, 0)
  @above.extend(@line[at..at + size])

  filtered = @inflater.ready()[filter_size..filter_size + size]
  filters.undo(@filter, filtered, @above, margin, edit @span)
  @inflater.skip(filter_size + size)
  @line[at..at + size].copy_from(@span[margin..])
  resize(edit pixels, count * margin)
  samples.spread(@span[margin..], @header.depth, edit pixels)
  true
}
