// Reads and writes binary Netpbm pictures: PGM (P5), PPM (P6) and PAM (P7).
import ./picture { Form, MaxSample, Shape, Side }

must not panic

pub table Problem | message: Str {
  unknown_format  | "not a PNG, or a binary PGM, PPM or PAM picture"
  bad_header      | "the picture's header is malformed"
  bad_side        | "the width and height must be from 1 to 16,777,216"
  bad_max_sample  | "the maximum sample value must be from 1 to 65,535"
  bad_tuple_type  | "the tuple type is unknown, or doesn't match the depth"
  missing_pixels  | "the picture ends before its last pixel"
  trailing_bytes  | "there's more data after the picture's last pixel"
}

const digits = ascii_set("0123456789")
const line_ends = ascii_set("\r\n")

// Unlike `trim` and `words`, Netpbm counts a vertical tab.
const blanks = ascii_set(" \t\n\u{b}\u{c}\r")

// Returns the picture's shape, and where its raster starts. The bytes may be just the start of the
// file. If they end too soon, this fails with `bad_header`.
pub fn parse_header(start: [u8]) -> (Shape, Int) fails Problem {
  (shape, raster) = match start.first_items(2) {
    ['P', '5'] => split_pnm(after_name(start), :pgm)
    ['P', '6'] => split_pnm(after_name(start), :ppm)
    ['P', '7'] => split_pam(after_name(start))
    else => fail :unknown_format
  }

  (shape, start.size - raster.size)
}

pub fn check_raster_size(shape: Shape, size: Int) fails Problem {
  if size < shape.raster_size() { fail :missing_pixels }
  if size > shape.raster_size() { fail :trailing_bytes }
}

// The header that goes before a raster, spelled as Netpbm's own tools spell it.
pub fn header(shape: Shape) -> Text {
  Shape { form, width, height, max_sample } = shape
  match form {
    :pgm => "P5\n{width} {height}\n{max_sample}\n"
    :ppm => "P6\n{width} {height}\n{max_sample}\n"
    else => "P7\nWIDTH {width}\nHEIGHT {height}\nDEPTH {form.channels}\nMAXVAL {max_sample}\n"
      + "TUPLTYPE {form.tuple_type}\nENDHDR\n"
  }
}

fn checked_shape(form: Form, width: Int, height: Int, max_sample: Int) -> Shape fails Problem {
  Shape {
    form,
    width: Side.of(width) else fail :bad_side,
    height: Side.of(height) else fail :bad_side,
    max_sample: MaxSample.of(max_sample) else fail :bad_max_sample,
  }
}

// What follows the form's name, which has to begin with a blank or a comment.
fn after_name(start: [u8]) -> [u8] fails Problem {
  next = start.get(2) else fail :bad_header
  if not blanks.has(next) and next != '#' { fail :bad_header }
  start[2..]
}

// Splits what follows "P5" or "P6" into the shape and the raster.
fn split_pnm(body: [u8], form: Form) -> (Shape, [u8]) fails Problem {
  (width, after_width) = split_number(body)
  (height, after_height) = split_number(after_width)
  (max_sample, after_max) = split_number(after_height)

  // Exactly one blank ends the header, since the first pixel's bytes may look like more of them.
  rest = skip_comment(after_max)
  if rest.is_empty() or not blanks.has(rest[0]) { fail :bad_header }
  (checked_shape(form, width, height, max_sample), rest[1..])
}

// Reads a number that may come after blanks and comments, and returns it with the bytes after it.
fn split_number(bytes: [u8]) -> (Int, [u8]) fails Problem {
  var rest = bytes.trim_start_chars(blanks)
  while rest.starts_with("#") { rest = skip_comment(rest).trim_start_chars(blanks) }
  end = rest.skip(0, digits)
  (number(rest[..end]), rest[end..])
}

// Skips a comment if the bytes start with one, but not the end of its line.
fn skip_comment(bytes: [u8]) -> [u8] {
  if bytes.starts_with("#") { bytes[bytes.find_in_or_end(line_ends)..] } else { bytes }
}

fn number(word: [u8]) -> Int fails Problem { word.parse_digits(10) else fail :bad_header }

// Splits what follows "P7" into the shape and the raster.
fn split_pam(body: [u8]) -> (Shape, [u8]) fails Problem {
  var width: Int? = none, height: Int? = none, depth: Int? = none, max_sample: Int? = none
  var tuple_type: [u8]? = none, rest = body
  loop {
    (line, some(after)) = rest.cut('\n') else fail :bad_header
    rest = after
    (key, after_key) = line.trim_chars(blanks).cut_in(blanks)
    if key.is_empty() or key.starts_with("#") { continue }
    match (key, after_key?.trim_start_chars(blanks)) {
      ("WIDTH", some(value)) => set_field(edit width, value)
      ("HEIGHT", some(value)) => set_field(edit height, value)
      ("DEPTH", some(value)) => set_field(edit depth, value)
      ("MAXVAL", some(value)) => set_field(edit max_sample, value)
      // PAM joins several of these with blanks, which no standard type has.
      ("TUPLTYPE", some(_)) if tuple_type is not none => fail :bad_tuple_type
      ("TUPLTYPE", some(value)) => tuple_type = value
      ("ENDHDR", none) => break
      else => fail :bad_header
    }
  }

  shape = checked_shape(
    pam_form(depth else fail :bad_header, tuple_type),
    width else fail :bad_header,
    height else fail :bad_header,
    max_sample else fail :bad_header,
  )

  (shape, rest)
}

// A header that gives a field two values can't come back as it was.
fn set_field(edit field: Int?, word: [u8]) fails Problem {
  value = number(word)
  if field is some(earlier) and earlier != value { fail :bad_header }
  field = value
}

// A PAM file that names no tuple type gets the first one of its depth.
fn pam_form(depth: Int, tuple_type: [u8]?) -> Form fails Problem {
  for form in Form.all {
    if form is :pgm | :ppm or form.channels != depth { continue }
    if tuple_type is none or tuple_type == form.tuple_type.bytes { return form }
  }

  fail :bad_tuple_type
}
