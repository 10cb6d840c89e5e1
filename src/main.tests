// These tests run the real main on a simulated machine.
import server/scenarios {
  CommandResult, check_all_or_nothing, check_concurrent, main_host, read_file, read_file_bytes,
  run_command, write_file,
}
import ./drawings
import ./png/header { Header }
import ./png/plain { Chunk }

const picture = "P6\n3 2\n255\nredredtanskyredtan"

fn packed_picture() -> List<u8> {
  (shape, start) = netpbm.parse_header(picture)
  packer.pack(drawings.grid_of(shape, picture[start..]))
}

const steps = "P7\nWIDTH 5\nHEIGHT 2\nDEPTH 1\nMAXVAL 3\nTUPLTYPE GRAYSCALE\nENDHDR\n"
const step_samples: List<u8> = [1, 2, 3, 3, 1, 2, 1, 1, 3, 2]

const sprite = Header { width: 3, height: 2, color_type: :indexed, depth: :bits4 }
const indexes: List<u8> = [3, 0, 0, 3, 1, 0]

// It's interlaced, and its palette has a repeated entry and an unused one.
fn sprite_chunks() -> List<Chunk> {
  [first, _, pixels, last] = plain.chunks_for(sprite, indexes, true) else panic("there are four")
  [
    first,
    Chunk { name: "gAMA", data: [0, 1, 2, 3] },
    Chunk { name: "PLTE", data: "redredtansky" },
    Chunk { name: "prVT", data: "unsafe to copy" },
    plain.clear([0]),
    pixels,
    Chunk { name: "tEXt", data: "a note" },
    last,
  ]
}

fn with_tool(scene: fn()) {
  files: List<(Str, [u8])> = [("in.ppm", picture), ("other.pgm", "P5 1 1 255 a"), ("old", "old")]
  scenarios.run(main, autostart: false, files: files, scene)
}

fn refusal(exit_code: Int, message: Str) -> CommandResult {
  CommandResult { exit_code, stderr: "fewcolor: {message}\n" }
}

// The standard output of a command that has to succeed.
fn printed_by(command: Str) -> List<u8> {
  done = run_command(command)
  expect done.exit_code == 0 and done.stderr == ""
  copy done.stdout.bytes
}

// What `pack` makes of a picture, with these options.
fn packed_with(options: Str, file: [u8]) -> List<u8> {
  expect run_command("pack {options} - made", input: file) == CommandResult {}
  read_file_bytes("made") else panic("it was written")
}

// Packs a PNG with this chunk on each side of its pixels, and returns whether both came back.
fn comes_back(name: Str) -> Bool {
  bare = plain.chunks_for(Header { width: 2, height: 1, color_type: :gray, depth: :bits8 }, "ab")
  [first, pixels, last] = bare else panic("there are three")
  (before, after) = (Chunk { name, data: "before" }, Chunk { name, data: "after" })
  file = plain.file_of([first, before, pixels, after, last])
  expect packed_with("--strip", file) == packed_with("", plain.file_of(bare))

  expect run_command("unpack - out.png", input: packed_with("", file)) == CommandResult {}
  found = plain.chunks_of(read_file_bytes("out.png") else [])
  if found.size == bare.size { return false }
  expect found == [first, before, found[2], after, last]
  true
}

// The command line.

test "the help describes the tool, and each command's options" with scenarios {
  unpack_help = """
    usage: fewcolor unpack [options] PACKED PICTURE
    restore the picture
      --format NAME  write this format, not the one that was packed (one of png, netpbm)
      -h, --help

    """

  with_tool(() => {
    help = run_command("--help").stdout
    expect help.contains("usage") and help.contains("PNG")
    expect run_command("pack --help").stdout.contains("--strip")
    expect run_command("unpack --help") == CommandResult { stdout: unpack_help }
  })
}

test "a missing operand exits with 2" with scenarios {
  with_tool(() => { expect run_command("pack in.ppm").exit_code == 2 })
}

test "only pack has --strip" with scenarios {
  with_tool(() => {
    write_file("packed", packed_picture())
    refused = run_command("unpack --strip packed -")
    expect refused.exit_code == 2 and refused.stdout == ""
  })
}

test "only the option chooses a format, and only png or netpbm" with scenarios {
  with_tool(() => {
    write_file("packed", packed_picture())
    expect run_command("unpack packed out.png") == CommandResult {}
    expect read_file("out.png") == picture

    refused = run_command("unpack --format {each("gif", "PNG", "ppm", "p")} packed -")
    expect refused.exit_code == 2 and refused.stdout == ""
  })
}

// Netpbm pictures.

test "a picture comes back byte for byte" with scenarios {
  with_tool(() => {
    expect run_command("pack in.ppm packed") == CommandResult {}
    expect run_command("unpack packed out.ppm") == CommandResult {}
    expect read_file("out.ppm") == picture
  })
}

test "a dash is standard input or output, and a header comes back tidied" with scenarios {
  with_tool(() => {
    expect run_command("pack - packed", input: "P5 # note\n2 1 255 ab") == CommandResult {}
    packed = read_file_bytes("packed") else []
    expect run_command("unpack - -", input: packed) == CommandResult { stdout: "P5\n2 1\n255\nab" }
  })
}

test "hidden colors come back, and a refused unpack leaves the packed file alone" with scenarios {
  fields = "P7\nWIDTH 2\nHEIGHT 2\nDEPTH 4\nMAXVAL 255\n"
  raster = concat(["red", [0], "sky", [0], "red", [127], "red", [0]])
  with_tool(() => {
    write_file("ghost.pam", concat([fields, "ENDHDR\n", raster]))
    expect run_command("pack ghost.pam ghost.fcp") == CommandResult {}
    expect run_command("unpack ghost.fcp ./ghost.fcp")
      == refusal(2, "the output would overwrite the input")
    expect run_command("unpack ghost.fcp nowhere/ghost.pam")
      == refusal(3, `"nowhere/ghost.pam": no such file or folder`)
    expect run_command("unpack ghost.pam ghost.fcp")
      == refusal(1, "ghost.pam: not a packed picture")

    expect printed_by("unpack ghost.fcp -")
      == concat([fields, "TUPLTYPE RGB_ALPHA\nENDHDR\n", raster])
  })
}

test "samples of two bytes come back, even above the maximum" with scenarios {
  deep = concat(["P5\n3 1\n300\n", [1], ",ab", [0, 1]])
  with_tool(() => {
    expect run_command("pack - deep.fcp", input: deep) == CommandResult {}
    expect printed_by("unpack deep.fcp -") == deep
  })
}

test "a second picture is refused, since it would be lost" with scenarios {
  with_tool(() => {
    expect run_command("pack - -", input: "P5 1 1 255 aP5 1 1 255 b")
      == refusal(1, "standard input: there's more data after the picture's last pixel")
  })
}

test "bad input exits with 1, and leaves the output alone" with scenarios {
  with_tool(() => {
    expect run_command("pack - old", input: "GIF89a")
      == refusal(1, "standard input: not a PNG, or a binary PGM, PPM or PAM picture")
    expect run_command("unpack in.ppm old") == refusal(1, "in.ppm: not a packed picture")

    packed = packed_picture()
    write_file("cut", packed[..packed.size - 1])
    expect run_command("unpack cut old")
      == refusal(1, "cut: damaged or cut short: its checksum doesn't match")

    // This one is only found out after its last row has been decoded.
    contents = container.read(packed)
    longer = concat([contents.body, [0]])
    write_file("forged", container.write(container.Contents { ..contents, body: longer }))
    expect run_command("unpack forged old")
      == refusal(1, "forged: damaged: its pixels don't match its header")
    expect read_file("old") == "old"
  })
}

// PNGs.

test "a PNG comes back with its indexes, its palette and its kept chunks" with scenarios {
  with_tool(() => {
    given = sprite_chunks()
    write_file("sprite.pgm", plain.file_of(given))
    expect run_command("pack {each("sprite.pgm", "-")} packed", input: plain.file_of(given))
      == CommandResult {}
    expect run_command("unpack {each("", "--format png ")}packed out.ppm") == CommandResult {}

    file = read_file_bytes("out.ppm") else []
    found = plain.chunks_of(file)
    expect found[0].data == sprite.bytes() and plain.raster_in(file, sprite) == indexes
    expect found[1..] == [given[1], given[2], given[4], found[4], given[6], given[7]]
  })
}

// These are all the ancillary chunks of PNG's third edition and its registered extensions, except
// tRNS and animation, which have rules of their own.
test "each registered chunk comes back, unless it signs the file's bytes" with scenarios {
  standard = "cHRM gAMA iCCP sBIT sRGB cICP mDCV cLLI tEXt zTXt iTXt bKGD hIST pHYs sPLT eXIf tIME"
  extensions = "oFFs pCAL sCAL gIFg gIFt gIFx sTER fRAc dSIG"
  with_tool(() => {
    for name in "{standard} {extensions}".words() { expect comes_back(name) == (name != "dSIG") }
  })
}

test "a bad PNG exits with 1, says what's wrong, and leaves the output alone" with scenarios {
  with_tool(() => {
    file = plain.file_of(sprite_chunks())
    expect run_command("pack - old", input: file[..each(8, 40, file.size - 1)])
      == refusal(1, "standard input: the PNG ends too soon")
    expect run_command("pack - -", input: file + [0])
      == refusal(1, "standard input: there's more data after the PNG's end")
    expect read_file("old") == "old"
  })
}

// Changing the format.

test "a Netpbm picture can be unpacked as a PNG, and that as Netpbm again" with scenarios {
  with_tool(() => {
    write_file("steps.pam", concat([steps, step_samples]))
    expect run_command("pack steps.pam steps.fcp") == CommandResult {}
    expect run_command("unpack --format png steps.fcp steps.out") == CommandResult {}

    file = read_file_bytes("steps.out") else []
    expect plain.chunks_of(file).map(chunk => chunk.name) == ["IHDR", "IDAT", "IEND"]
    expect plain.chunks_of(file)[0].data == [0, 0, 0, 5, 0, 0, 0, 2, 2, 0, 0, 0, 0]
    header = Header { width: 5, height: 2, color_type: :gray, depth: :bits2 }
    expect plain.raster_in(file, header) == step_samples

    expect run_command("pack steps.out again.fcp") == CommandResult {}
    expect run_command("unpack --format netpbm again.fcp -").stdout.bytes
      == concat(["P5\n5 2\n3\n", step_samples])
  })
}

test "a picture that a PNG can't hold is refused before anything is written" with scenarios {
  with_tool(() => {
    odd = each("P6\n2 1\n100\nABCabc", "P5\n1 2\n15\n\nA")
    expect run_command("pack - odd.fcp", input: odd) == CommandResult {}
    refused = run_command("unpack --format png odd.fcp {each("-", "old")}")
    expect refused.exit_code == 1 and refused.stdout == "" and refused.stderr.contains("maximum")
    expect read_file("old") == "old"
    expect run_command("unpack --format netpbm odd.fcp -") == CommandResult { stdout: odd }
  })
}

// Leaving out a PNG's extras.

test "--strip changes nothing for a picture that has no extras" with scenarios {
  with_tool(() => {
    drawn = "P6\n# drawn by hand\n3 2\n255\nABCabcABCabcABCxyz"
    dots = CommandResult { stdout: "P6\n3 2\n255\nABCabcABCabcABCxyz" }
    write_file("dots.ppm", drawn)
    expect run_command("pack --strip dots.ppm dots.fcp") == CommandResult {}
    expect read_file_bytes("dots.fcp") == packed_with("", drawn)
    expect run_command("unpack dots.fcp -") == dots

    expect run_command("unpack --format png dots.fcp dots.png") == CommandResult {}
    expect run_command("pack --strip dots.png bare.fcp") == CommandResult {}
    expect read_file_bytes("bare.fcp") == packed_with("", read_file_bytes("dots.png") else [])
    expect run_command("unpack --format netpbm bare.fcp -") == dots
  })
}

test "--strip packs a PNG as if it had no extras" with scenarios {
  with_tool(() => {
    header = Header { width: 2, height: 1, color_type: :rgb, depth: :bits8 }
    bare = plain.chunks_for(header, "redsky")
    [first, pixels, last] = bare else panic("there are three")
    extras = "gAMA pHYs tEXt tIME".words().map(name => Chunk { name, data: "private" })
    file = plain.file_of([first, extras[0], extras[1], extras[2], pixels, extras[3], last])
    write_file("in.png", file)
    expect run_command("pack --strip {each("in.png", "-")} packed", input: file) == CommandResult {}
    expect read_file_bytes("packed") == packed_with("", plain.file_of(bare))

    expect run_command("unpack packed out.png") == CommandResult {}
    found = plain.chunks_of(read_file_bytes("out.png") else [])
    expect found.map(chunk => chunk.name) == ["IHDR", "IDAT", "IEND"]
  })
}

test "with --strip, a sprite keeps its palette and its transparent pixels" with scenarios {
  with_tool(() => {
    given = sprite_chunks()
    needed = given.filter(chunk => chunk.name is not "gAMA" | "prVT" | "tEXt")
    packed = packed_with("--strip", plain.file_of(given))
    expect packed == packed_with("", plain.file_of(needed))

    expect run_command("unpack --format netpbm - out.pam", input: packed) == CommandResult {}
    (sky, red, clear) = (concat(["sky", [255]]), concat(["red", [255]]), concat(["red", [0]]))
    raster = concat([sky, clear, clear, sky, red, clear])
    expect (read_file_bytes("out.pam") else []).ends_with(raster)
  })
}

test "--strip refuses the same pictures, even for a chunk that it leaves out" with scenarios {
  with_tool(() => {
    [first, _, colors, _, clear, pixels, note, last] = sprite_chunks() else panic("there are eight")
    var flipped = plain.file_of([first, colors, pixels, note, last])
    flipped[flipped.size - 13] ^= 1  // This is in the note's checksum.
    bad: List<List<u8>> = [
      flipped,
      plain.file_of([first, Chunk { name: "acTL" }, colors, pixels, last]),
      plain.file_of([first, colors, pixels, note, Chunk { name: "IDAT" }, last]),
      plain.file_of([first, colors, pixels, clear, last]),
      plain.file_of([first, colors, plain.clear([255; 5]), pixels, last]),
      plain.file_of([first, Chunk { name: "PLTE", data: "red" }, pixels, last]),
      copy "P5\n2 2\n255\nabc".bytes,
    ]

    for file in bad {
      refused = run_command("pack --strip - -", input: file)
      expect refused.exit_code == 1 and refused.stdout == ""
      expect refused == run_command("pack - -", input: file)
    }
  })
}

// Sparing the input, and writing the output whole.

test "the input is never overwritten" with scenarios {
  with_tool(() => {
    expect run_command("{each("pack", "unpack")} in.ppm ./in.ppm")
      == refusal(2, "the output would overwrite the input")
    expect read_file("in.ppm") == picture
  })
}

test "the output's partial file is refused as its input, but suits another output" with scenarios {
  with_tool(() => {
    (drawn, packed) = (picture.bytes.list(), packed_picture())
    (command, hidden, output, given, wanted) = each(
      ("pack", ".dots.fcp.9845eabc984d033a.saving~", "dots.fcp", drawn, packed),
      ("unpack", ".out.pam.b851533d30d56eef.saving~", "out.pam", packed, drawn),
    )

    write_file(hidden, given)
    expect run_command("{command} {hidden} {output}")
      == refusal(2, "the input is the output's hidden, partial file, and would be deleted")
    expect read_file_bytes(hidden) == given and read_file_bytes(output) is none

    expect run_command("{command} {hidden} other") == CommandResult {}
    expect read_file_bytes(hidden) == given and read_file_bytes("other") == wanted
  })
}

test "whatever fails, the output is the old one or the new one" with scenarios {
  set_time_limit(120s)
  with_tool(() => {
    write_file("packed", packed_picture())
    check_all_or_nothing(
      each("pack in.ppm old", "unpack packed old", "unpack --format png packed old")
    )
  })
}

test "two runs that write one file act as if one ran after the other" with scenarios {
  with_tool(() => check_concurrent("pack in.ppm old", "pack other.pgm old"))
}

// Files that can't be read or written.

test "files that can't be read or written have their own exit codes" with scenarios {
  with_tool(() => {
    expect run_command("pack x y") == refusal(2, `"x": no such file or folder`)
    expect run_command("pack in.ppm x/y") == refusal(3, `"x/y": no such file or folder`)
    expect run_command("pack old {each("x/y", "old/y")}").exit_code == 1
  })
}

test "an output that can't even be looked up exits with 3" with scenarios {
  with_tool(() => {
    write_file("locked/other", "")
    main_host().edit_disk(disk => disk.denied.push("locked/out"))
    expect run_command("pack in.ppm locked/out") == refusal(3, `"locked/out": access is denied`)
  })
}

test "whatever is wrong with a path, the exit code says which of the two it was" with scenarios {
  with_tool(() => {
    write_file("packed", packed_picture())
    write_file("folder/denied", "")
    main_host().edit_disk(disk => disk.denied.push("folder/denied"))
    file_details.make_symlink("loop", "loop")

    (command, input) = each(("pack", "in.ppm"), ("unpack", "packed"))
    bad = each("no/folder", "old/file", "folder", "folder/denied", "loop", "n".repeat(300))
    expect run_command("{command} {bad} {each("old", "new", "-")}").exit_code == 2
    expect run_command("{command} {input} {bad}").exit_code == 3
    expect run_command("{command} - {bad}", input: read_file_bytes(input) else []).exit_code == 3
  })
}
