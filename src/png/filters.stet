// PNG's filters, which subtract from each byte a guess that's made from its neighbors.
//
// Here a row and the one above it begin with a margin of one pixel, or of one byte if pixels are
// smaller. At the picture's edge, that's zeros.
import /src/picture { ColorSize }

must not panic

// A filter's position here is its number in a file.
pub type Filter = plain | sub | up | average | paeth

inline fn guess(filter: Filter, left: u8, up: u8, corner: u8) -> u8 {
  match filter {
    :plain => 0
    :sub => left
    :up => up
    :average => u8((Int(left) + up) / 2)
    :paeth => nearest_to_slope(left, up, corner)
  }
}

inline fn nearest_to_slope(left: u8, up: u8, corner: u8) -> u8 {
  slope = i16(left) + i16(up) - i16(corner)
  (to_left, to_up, to_corner) = ((slope - left).abs(), (slope - up).abs(), (slope - corner).abs())
  if (to_left <= to_up) & (to_left <= to_corner) {
    left
  } else if to_up <= to_corner {
    up
  } else {
    corner
  }
}

// Whether these are the row's bytes, less the filter's guesses.
pub spec fn is_filtered(
  filtered: [u8],
  filter: Filter,
  row: [u8],
  above: [u8],
  margin: ColorSize,
) -> Bool {
  row.size == margin + filtered.size and above.size == row.size and every i, byte in filtered {
    byte == row[margin + i] -% guess(filter, row[i], above[margin + i], above[i])
  }
}

pub simd fn apply(filter: Filter, row: [u8], above: [u8], margin: ColorSize, edit filtered: [u8]) {
  require row.size == margin + filtered.size, above.size == row.size
  claim is_filtered(filtered, filter, row, above, margin)

  // Each filter gets a loop of its own.
  match filter {
    :plain => apply_as(:plain, row, above, margin, edit filtered)
    :sub => apply_as(:sub, row, above, margin, edit filtered)
    :up => apply_as(:up, row, above, margin, edit filtered)
    :average => apply_as(:average, row, above, margin, edit filtered)
    :paeth => apply_as(:paeth, row, above, margin, edit filtered)
  }
}

inline fn apply_as(filter: Filter, row: [u8], above: [u8], margin: ColorSize, edit filtered: [u8]) {
  for i in 0..filtered.size {
    filtered[i] = row[margin + i] -% guess(filter, row[i], above[margin + i], above[i])
  }
}

// Fills in the row after its margin.
pub fn undo(filter: Filter, filtered: [u8], above: [u8], margin: ColorSize, edit row: [u8]) {
  require row.size == margin + filtered.size, above.size == row.size
  claim every original: List<u8> {
    if is_filtered(filtered, filter, original, above, margin)
        and original[..margin] == (old row)[..margin] {
      row == original
    }
  }

  match filter {
    :plain => undo_as(:plain, filtered, above, margin, edit row)
    :sub => undo_as(:sub, filtered, above, margin, edit row)
    :up => undo_as(:up, filtered, above, margin, edit row)
    :average => undo_as(:average, filtered, above, margin, edit row)
    :paeth => undo_as(:paeth, filtered, above, margin, edit row)
  }
}

inline fn undo_as(filter: Filter, filtered: [u8], above: [u8], margin: ColorSize, edit row: [u8]) {
  proved require row.size == margin + filtered.size, above.size == row.size

  for i in 0..filtered.size {
    invariant every original: List<u8> {
      if is_filtered(filtered, filter, original, above, margin)
          and original[..margin] == (old row)[..margin] {
        row[..margin + i] == original[..margin + i]
      }
    }

    row[margin + i] = filtered[i] +% guess(filter, row[i], above[margin + i], above[i])
  }
}
