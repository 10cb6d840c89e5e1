// Writes a PNG's pixel data from the rows of a raster, with an IDAT chunk for each band of rows.
//
// Pictures with few colors often compress best with no filter, and smooth or very wide ones with
// filters. So each band is compressed in several ways at once, and the shortest is kept.
import parallel
import /src/zlib/deflater
import /src/zlib/format { adler32, window_size }
import ./chunks
import ./filters { Filter }
import ./header { Header }
import ./samples

// Enough bytes that a band's own codes and chunk cost little, even in a blank picture.
const band_size = 1 << 20

// The filters that each trial may choose among, row by row.
const trials: List<List<Filter>> = [[:plain], [:up], Filter.all.list()]

pub type Writer {
  header: Header,
  bytes_in_band: Size,
  rows_added: Size = 0,
  lines: List<u8>,         // The row above the band, and then the band's. Each has a margin.
  history: List<u8> = [],  // The last of the bytes that have been compressed.
  checksum: u32 = 1,
}

pub fn Writer.new(header: Header, bytes_in_band: Size = band_size) -> Writer {
  Writer { header, bytes_in_band, lines: List.filled(line_size(header), u8(0)) }
}

fn line_size(header: Header) -> Size { header.shape().color_size() + header.size_of(header.width) }

// What comes before any other chunks.
pub fn start(header: Header) -> List<u8> {
  var file = chunks.signature.list()
  chunks.put("IHDR", header.bytes(), edit file)
  file
}

// What comes after any other chunks.
pub fn end() -> List<u8> {
  var file = List<u8>()
  chunks.put("IEND", [], edit file)
  file
}

// Hands over a chunk if the row ends a band. The picture's last row always does.
pub fn Writer.add_row<E>(edit self, row: [u8], add: fn([u8]) fails E) fails E {
  @lines.grow_by(@header.shape().color_size(), 0)
  samples.squeeze(row, @header.depth, edit @lines)
  @rows_added += 1

  is_last = @rows_added == @header.height
  if is_last or @lines.size - line_size(@header) >= @bytes_in_band { add(@end_band(is_last)) }
}

fn Writer.end_band(edit self, is_last: Bool) -> List<u8> {
  results = parallel.map(trials, choices => @trial(choices, is_last))
  best = results.min_by(result => result.compressed.size) else panic("there are trials")

  var data = if @history.is_empty() { deflater.header.list() } else { [] }
  data.extend(best.compressed)
  @checksum = adler32(@checksum, best.filtered[@history.size..])
  if is_last { data.put_be32(@checksum) }
  @history = best.filtered.last_items(window_size).list()
  @lines.remove_range(0, @lines.size - line_size(@header))

  var chunk = List<u8>()
  chunks.put("IDAT", data, edit chunk)
  chunk
}

// The filtered bytes begin with the history.
data Trial { filtered: List<u8>, compressed: List<u8> }

fn Writer.trial(self, choices: [Filter], is_last: Bool) -> Trial {
  (margin, size) = (@header.shape().color_size(), @header.size_of(@header.width))
  var filtered = copy @history
  for y in 1..@lines.size / (margin + size) {
    (above, line) = (@lines.chunk(y - 1, margin + size), @lines.chunk(y, margin + size))
    filtered.grow_by(1 + size, 0)
    edit out = filtered.last_items(1 + size)
    out[0] = u8(Int(apply_best(choices, line, above, margin, edit out[1..])))
  }

  Trial { compressed: deflater.compress(filtered, @history.size, 1 + size, is_last), filtered }
}

// As PNG's standard suggests, the best filter is taken to be the one that leaves the least.
fn apply_best(choices: [Filter], line: [u8], above: [u8], margin: Size, edit out: [u8]) -> Filter {
  var best = choices[0], least = Int.max_value()
  if choices.size > 1 {
    for filter in choices {
      filters.apply(filter, line, above, margin, edit out)
      left = total_size(out)
      if left < least { (best, least) = (filter, left) }
    }
  }

  filters.apply(best, line, above, margin, edit out)
  best
}

simd fn total_size(differences: [u8]) -> Int { differences.sum(byte => Int(min(byte, 0 -% byte))) }
