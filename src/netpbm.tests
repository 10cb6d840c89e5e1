type SmallSide = Int where 1 <= it <= 5

data Picture { shape: Shape, raster: [u8] }

fn parse(file: [u8]) -> Picture {
  (shape, start) = parse_header(file)
  check_raster_size(shape, file.size - start)
  Picture { shape, raster: file[start..] }
}

fn pam(fields: Str, raster: Str) -> Text { "P7\n{fields}\nENDHDR\n{raster}" }

test "a header that was written reads back, whatever the pixels look like" (
  form: Form,
  width: SmallSide,
  height: SmallSide,
  max_sample: MaxSample,
) {
  shape = Shape { form, width, height, max_sample }
  raster = List.filled(shape.raster_size(), each(u8(0), '\n', ' ', '#', '7'))
  file = concat([header(shape), raster])
  expect parse(file) == Picture { shape, raster }
}

test "comments and extra blanks are skipped" {
  expect parse("P6 # by hand\r\n# twice\n 2\t1 #\n255#last\nabcdef") == Picture {
    shape: Shape { form: :ppm, width: 2, height: 1, max_sample: 255 },
    raster: "abcdef",
  }

  file =
    pam("# note\n\nHEIGHT  1\n WIDTH 1 \r\nMAXVAL 256\nDEPTH 2\nTUPLTYPE GRAYSCALE_ALPHA", "abcd")
  expect parse(file).shape == Shape { form: :gray_alpha, width: 1, height: 1, max_sample: 256 }
}

test "a blank or a comment has to follow the form's name" {
  expect parse(each("P51 1 255 a", "P61 1 255 abc")) fails :bad_header
  expect parse("P7# note\nWIDTH 1\nHEIGHT 1\nDEPTH 1\nMAXVAL 255\nENDHDR\na").raster == "a"
  expect parse("P7WIDTH 1\nHEIGHT 1\nDEPTH 1\nMAXVAL 255\nENDHDR\na") fails :bad_header
}

test "a vertical tab is a blank, but only one of them ends the header" {
  expect parse("P5# no blank before this\n2\u{b}1\u{b}255\u{b}\u{b}b") == Picture {
    shape: Shape { form: :pgm, width: 2, height: 1, max_sample: 255 },
    raster: "\u{b}b",
  }
}

// Each _ is a gap that needs a blank, and each ~ is one that may have one.
const gapped: List<Text> = [
  "P5_2_1_255_ab",
  "P6_2_1_255_abcdef",
  "P7_WIDTH_2~\n~HEIGHT_1~\n~\n~# note\nDEPTH_1\nMAXVAL_255\nTUPLTYPE_GRAYSCALE~\n~ENDHDR~\nab",
]

test "every gap in a header takes each of C's six blanks, and no other byte" {
  for pattern in gapped {
    spaced = pattern.replace("_", " ").replace("~", " ")
    wanted = parse(spaced)
    for at, mark in pattern.bytes {
      if mark is not '_' | '~' { continue }
      (before, after) = (spaced.bytes[..at], spaced.bytes[at + 1..])
      expect reads_as(concat([before, after]), wanted) == (mark == '~')
      for byte in 0..256 {
        // These also start a comment, or end a PAM's line.
        if u8(byte) == '#' or (u8(byte) == '\n' and pattern.starts_with("P7")) { continue }
        expect reads_as(concat([before, [u8(byte)], after]), wanted) == (byte is 9..=13 | 32)
      }
    }
  }
}

fn reads_as(file: [u8], wanted: Picture) -> Bool {
  (parse(file) catch _ { return false }) == wanted
}

test "a PAM file with no tuple type is known by its depth" {
  expect parse(pam("WIDTH 1\nHEIGHT 1\nDEPTH 4\nMAXVAL 255", "abcd")).shape.form == :rgb_alpha
  expect parse(pam("WIDTH 1\nHEIGHT 1\nDEPTH 1\nMAXVAL 255", "a")).shape.form == :gray
}

test "each kind of bad picture is refused for its own reason" {
  expect parse(each("", "P", "P3 1 1 255 0 0 0", "GIF89a")) fails :unknown_format
  expect parse(each("P5", "P5 1 1 255", "P5 1 -1 255 a", "P5 1 1 255xa")) fails :bad_header
  expect parse(each("P5 0 1 255 ", "P5 1 16777217 255 ")) fails :bad_side
  expect parse(each("P5 1 1 0 a", "P5 1 1 65536 aa")) fails :bad_max_sample
  expect parse("P6 16777216 16777216 65535 a") fails :missing_pixels
  expect parse("P5 1 1 255 ab") fails :trailing_bytes
}

test "a bad PAM header is refused" {
  fields = "WIDTH 1\nHEIGHT 1\nMAXVAL 255"
  expect parse("P7\n{fields}\nDEPTH 1\n") fails :bad_header
  expect parse(pam(fields, "a")) fails :bad_header
  expect parse(pam("{fields}\nDEPTH 1\nGAMMA 2", "a")) fails :bad_header
  expect parse(pam("{fields}\nDEPTH 5", "abcde")) fails :bad_tuple_type
  expect parse(pam("{fields}\nDEPTH 4\nTUPLTYPE RGB", "abcd")) fails :bad_tuple_type
  expect parse(pam("{fields}\nDEPTH 4\nTUPLTYPE CMYK", "abcd")) fails :bad_tuple_type
}

// PAM joins such lines with a blank, so this is "PREMULTIPLIED RGB_ALPHA".
test "a tuple type of several lines is no standard one" {
  fields = "WIDTH 1\nHEIGHT 1\nDEPTH 4\nMAXVAL 255\nTUPLTYPE PREMULTIPLIED\nTUPLTYPE RGB_ALPHA"
  expect parse(pam(fields, "abcd")) fails :bad_tuple_type
}

table Line | text: Str {
  width    | "WIDTH 7"
  height   | "HEIGHT 7"
  depth    | "DEPTH 3"
  max      | "MAXVAL 7"
  standard | "TUPLTYPE BLACKANDWHITE"
  custom   | "TUPLTYPE INDEXED"
  unknown  | "GAMMA 2"
}

test "every field of a PAM header comes back, or else it's refused" (extras: List<(Line, u8)>) {
  var lines: List<Str> = ["WIDTH 2", "HEIGHT 1", "DEPTH 1", "MAXVAL 1"]
  if each(false, true) { lines.push("TUPLTYPE GRAYSCALE") }
  for (line, place) in extras { lines.insert(Int(place) % (lines.size + 1), line.text) }

  (shape, _) = parse_header(pam(lines.join("\n"), "")) catch _ {
    expect not extras.is_empty()
    return
  }

  for line in lines { expect header(shape).contains("\n{line}\n") }
}

test "a header that's cut short asks for more, and is never misread" {
  whole =
    each("P6 # note\n 20 10 255#last\n", "P7\nWIDTH 20\nHEIGHT 10\nDEPTH 3\nMAXVAL 255\nENDHDR\n")
  for size in 2..whole.size { expect parse_header(whole[..size]) fails :bad_header }
  expect parse_header(whole).1 == whole.size
}
