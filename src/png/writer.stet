// Writes a PNG's pixel data from the rows of a raster, with an IDAT chunk for each band of rows.
//
// Pictures with few colors often compress best with no filter, and smooth or very wide ones with
// filters. So each band is compressed in several ways at once, and the shortest is kept.
import parallel
import /src/picture { ColorSize }
import /src/zlib/deflater { Stretch, no_limit }
import /src/zlib/format { adler32, window_size }
import ./chunks
import ./filters { Filter }
import ./header { Header }
import ./samples

// Enough bytes that a band's own codes and chunk cost little, even in a blank picture.
const band_size = 1 << 20

// A band of a flat chart shrinks at least this many times, as a rule.
const flat_ratio = 200

type Strategy = always(Filter) | best_for_each_row

const strategies: [Strategy; 3] = [:always(:plain), :always(:up), :best_for_each_row]

pub type Writer {
  header: Header,
  bytes_in_band: Size,
  rows_left: Size,
  lines: List<u8>,         // The row above the band, and then the band's. Each has a margin.
  history: List<u8> = [],  // The last of the bytes that have been compressed.
  checksum: u32 = 1,
  last_band_size: Size = 0,  // As it was compressed.
}
  claim @lines.size >= line_size(@header)

pub fn Writer.new(header: Header, bytes_in_band: Size = band_size) -> Writer {
  Writer {
    header,
    bytes_in_band,
    rows_left: header.height,
    lines: List.filled(line_size(header), u8(0)),
  }
}

fn line_size(header: Header) -> Size { header.shape().color_size() + header.size_of(header.width) }

// What comes before any other chunks.
pub fn start(header: Header) -> List<u8> {
  var file = chunks.signature.list()
  chunks.put("IHDR", header.bytes(), edit file)
  file
}

// What comes after any other chunks.
pub fn end() -> List<u8> {
  var file = List<u8>()
  chunks.put("IEND", [], edit file)
  file
}

// Hands over a chunk if the row ends a band. The picture's last row always does.
pub fn Writer.add_row<E>(edit self, row: [u8], add: fn([u8]) fails E) fails E {
  @lines.grow_by(@header.shape().color_size(), 0)
  samples.squeeze(row, @header.depth, edit @lines)

  is_last = @rows_left <= 1
  if not is_last { @rows_left -= 1 }
  if is_last or @lines.size - line_size(@header) >= @bytes_in_band { add(@end_band(is_last)) }
}

fn Writer.end_band(edit self, is_last: Bool) -> List<u8> {
  claim never panics
  claim terminates

  best = @best_attempt(is_last)
  @last_band_size = best.compressed.size

  var data = if @history.is_empty() { deflater.header.list() } else { [] }
  data.extend(best.compressed)
  @checksum = adler32(@checksum, best.filtered[@history.size..])
  if is_last { data.put_be32(@checksum) }
  @history = best.filtered.last_items(window_size).list()
  @lines.remove_range(0, @lines.size - line_size(@header))

  var file = List<u8>()
  for part in data.chunks(chunks.max_size) { chunks.put("IDAT", part, edit file) }
  file
}

// A band, as one strategy compresses it. The filtered bytes begin with the history.
data Attempt { filtered: List<u8>, compressed: List<u8> }

// An attempt takes time as its result grows, and a bad one's can be many times the best one's. So
// they all give up at a size that's guessed from the last band, and start again if that was too
// small.
fn Writer.best_attempt(self, is_last: Bool) -> Attempt {
  claim never panics
  claim terminates
  claim result.filtered.size >= @history.size

  flat_size = max(@lines.size - line_size(@header), band_size) / flat_ratio
  var max_size = 2 * @last_band_size + flat_size
  loop {
    decreases no_limit - max_size

    var attempts = parallel.map(strategies, strategy => @attempt(strategy, is_last, max_size))
    best = attempts.find_min_by(attempt => (attempt is none, attempt?.compressed.size else 0))
      else panic("there are strategies")
    if attempts.swap_remove(best) is some(attempt) { return attempt }
    max_size *= 4
  }
}

fn Writer.attempt(self, strategy: Strategy, is_last: Bool, max_size: Int) -> Attempt? {
  claim never panics
  claim if result is some(attempt) { attempt.filtered.size >= @history.size }

  // This is why `best_attempt` can't go on raising the limit forever.
  claim if max_size >= no_limit { result is not none }

  (margin, size) = (@header.shape().color_size(), @header.size_of(@header.width))
  var filtered = copy @history
  for y in 1..@lines.size / (margin + size) {
    (above, line) = (@lines.chunk(y - 1, margin + size), @lines.chunk(y, margin + size))
    filtered.grow_by(1 + size, 0)
    edit out = filtered.last_items(1 + size)
    filter = match strategy {
      :always(chosen) => chosen
      :best_for_each_row => best_filter(line, above, margin, edit out[1..])
    }

    out[0] = u8(Int(filter))
    filters.apply(filter, line, above, margin, edit out[1..])
  }

  stretch = Stretch { bytes: filtered, start: @history.size, likely_distance: 1 + size, is_last }
  compressed = try deflater.compress(stretch, max_size)
  Attempt { filtered, compressed }
}

// As PNG's standard suggests, the best filter is taken to be the one that leaves the least.
fn best_filter(line: [u8], above: [u8], margin: ColorSize, edit scratch: [u8]) -> Filter {
  var best = Filter.plain, least = Int.max_value()
  for filter in Filter.all {
    filters.apply(filter, line, above, margin, edit scratch)
    left = total_size(scratch)
    if left < least { (best, least) = (filter, left) }
  }

  best
}

simd fn total_size(differences: [u8]) -> Int { differences.sum(byte => Int(min(byte, 0 -% byte))) }
