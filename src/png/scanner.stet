// Turns a PNG's compressed pixel data into its raster, a span of a row at a time.
//
// An interlaced picture's rows need all seven passes at once. So its data is kept, still
// compressed, until it's whole, and then each pass gets an inflater of its own.
import /src/picture { ColorSize }
import /src/zlib/inflater { Inflater }
import ./buffers { fill, resize }
import ./header { Columns, Header }
import ./passes { Pass, Pattern }
import ./problem { Problem }

// In a multiple of 64 columns, every pass has whole bytes.
pub type SpanWidth = Columns where it >= 64 and it % 64 == 0

// The width of a span, and how much input is gathered before it's used. Neither changes the raster.
pub data Pace { span_width: SpanWidth = 1 << 14, batch_size: Size = 1 << 16 }

pub type Scanner {
  pub readonly header: Header,
  is_interlaced: Bool,
  pace: Pace,
  input: List<u8> = [],
  pub readonly is_whole: Bool = false,
  passes: List<Pass> = [],
  x: Columns = 0,
  y: Columns = 0,
  pub readonly span: List<u8> = [],
  scattered: List<u8> = [],  // The part of the span that one pass has.
}
  claim @x < @header.width, @x % 64 == 0, @y < @header.height or (@y == @header.height and @x == 0)
  claim every pass in @passes { pass.header == @header }

// How many of the picture's pixels have yet to be given.
pub spec fn Scanner.pixels_left(self) -> Int { (@header.height - @y) * @header.width - @x }

pub fn Scanner.new(header: Header, is_interlaced: Bool, pace: Pace) -> Scanner {
  Scanner { header, is_interlaced, pace }
}

pub fn Scanner.add(edit self, compressed: [u8]) { @input.extend(compressed) }

pub fn Scanner.end_input(edit self) { @is_whole = true }

// Moves `span` on to the raster's next bytes. It's false if that takes more input, or after
// `end_input`, if the data had just the picture's pixels and they've all been given.
pub fn Scanner.advance(edit self) -> Bool fails Problem {
  claim never panics
  claim terminates
  claim if succeeds and result { @has_advanced(old self) }
  claim if succeeds and not result { @pixels_left() == (old self).pixels_left() }
  claim if succeeds and not result and @is_whole { @pixels_left() == 0 }

  if not @is_whole and (@is_interlaced or @input.size < @pace.batch_size) { return false }
  if @passes.is_empty() { @passes = find_passes(@header, @is_interlaced, @input) }

  if @y < @header.height and @read_span() { return true }
  edit last = @passes[@passes.size - 1].inflater
  if @y == @header.height {
    if fill(edit last, @input, 1) { fail :too_many_pixels }
    if last.has_ended() and not last.has_read_all(@input) { fail :bad_compression }
  }

  if @is_whole and not last.has_ended() { fail :short_data }
  if @y < @header.height and last.has_ended() { fail :too_few_pixels }
  last.release(edit @input)
  false
}

// Whether the span has the next pixels, and at least one.
pub spec fn Scanner.has_advanced(self, before: Scanner) -> Bool {
  0 <= @pixels_left() < before.pixels_left()
    and @span.size == (before.pixels_left() - @pixels_left()) * @header.shape().color_size()
}

// Only the last pass can find too little input, since the others' bytes have been seen already.
fn Scanner.read_span(edit self) -> Bool fails Problem {
  proved require @y < @header.height
  claim never panics
  claim @passes.size == old @passes.size
  claim if succeeds and result { @has_advanced(old self) }
  claim if succeeds and not result { @x == old @x and @y == old @y }

  (end, size) = (min(@x + @pace.span_width, @header.width), @header.shape().color_size())
  resize(edit @span, (end - @x) * size)
  for edit pass in @passes {
    pattern = pass.pattern
    first = pattern.columns_before(@x)
    count = pattern.columns_before(end) - first
    if count == 0 or not pattern.has_row(@y) { continue }

    edit pixels = if pattern.across == 1 { @span } else { @scattered }
    if not pass.read(@input, first, count, edit pixels) { return false }
    if pattern.across > 1 { scatter(@scattered, size, pattern, edit @span) }
  }

  if end < @header.width { @x = end } else { (@x, @y) = (0, @y + 1) }
  true
}

fn scatter(pixels: [u8], size: ColorSize, pattern: Pattern, edit span: [u8]) {
  proved require pixels.size / size
    <= (span.size / size - pattern.left + pattern.across - 1) / pattern.across
  claim never panics

  for i in 0..pixels.size / size {
    span.chunk(pattern.left + i * pattern.across, size).copy_from(pixels.chunk(i, size))
  }
}

// Each pass starts where the one before it ends, which can only be found by decompressing that.
fn find_passes(header: Header, is_interlaced: Bool, input: [u8]) -> List<Pass> fails Problem {
  claim if succeeds {
    result.size >= 1 and every pass in result { pass.header == header }
  }

  var found = List<Pass>(), scout = Inflater.new(), left = 0
  for pattern in Pattern.all {
    if (pattern is :whole) == is_interlaced { continue }
    while left > 0 {
      if not fill(edit scout, input, 1) {
        fail if scout.has_ended() { Problem.too_few_pixels } else { Problem.short_data }
      }

      skipped = min(left, scout.ready().size)
      scout.skip(skipped)
      left -= skipped
    }

    found.push(Pass.new(header, pattern, scout))
    left = pattern.size_in(header)
  }

  found
}
