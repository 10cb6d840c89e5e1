// Why a PNG is refused.
pub table Problem   | message: Str {
  cut_short         | "the PNG ends too soon"
  trailing_bytes    | "there's more data after the PNG's end"
  bad_checksum      | "the PNG is damaged: a chunk's checksum doesn't match"
  bad_header        | "the PNG's header is missing or impossible"
  bad_side          | "the width and height must be from 1 to 16,777,216"
  bad_chunk         | "a chunk of the PNG has an impossible name or size"
  unknown_chunk     | "the PNG has an unknown critical chunk"
  misplaced_chunk   | "a critical chunk of the PNG is repeated or out of place"
  animated          | "the PNG is animated, and its frames would be lost"
  missing_pixels    | "the PNG's IDAT chunk is missing"
  missing_palette   | "the PNG is indexed, but its PLTE chunk is missing"
  bad_palette       | "the PNG's palette must have from 1 to 256 whole colors"
  bad_index         | "a pixel's index is outside the PNG's palette"
  bad_transparency  | "the PNG's tRNS chunk is out of place, or doesn't fit the picture"
  bad_compression   | "the PNG's compressed data is broken"
  short_data        | "the PNG's compressed data ends too soon"
  bad_data_checksum | "the PNG is damaged: its compressed data's checksum doesn't match"
  bad_filter        | "a row of the PNG has an unknown filter"
  too_few_pixels    | "the PNG has too few pixels for its size"
  too_many_pixels   | "the PNG has too many pixels for its size"
}
