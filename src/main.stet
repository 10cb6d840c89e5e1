// The fewcolor command. Only this module writes files.
import cli
import cores
import file_changes
import file_details
import io
import system
import ./clash
import ./container
import ./conversion { Format, Output }
import ./loading
import ./netpbm
import ./packer
import ./png/problem as png
import ./printer

// A file is only written by a call that saves all of it or nothing.
claim never uses files except [
  files.read,
  io.save_or_print,
  file_changes.save_by_writer,
  file_changes.Writer.add,
]

// Nothing is written until it's found not to destroy the input.
claim before io.save_or_print(path) { spares_the_input(path) }
claim before file_changes.save_by_writer(path) { spares_the_input(path) }

spec fn spares_the_input(path: Path?) -> Bool {
  any clash.find(_, output) returned found { output == path and found is none }
}

// Packs diagrams and pixel art without loss. Write - for standard input or output.
data Options { command: Command }

type Command =
  // pack a PNG, PGM, PPM or PAM picture
  | pack(picture: cli.FileOrDash, packed: cli.FileOrDash, Pack)
  | unpack(packed: cli.FileOrDash, picture: cli.FileOrDash, Unpack)  // restore the picture

data Pack {
  strip: Bool,  // leave out a PNG's ancillary chunks, except transparency that its pixels use
}

data Unpack {
  format: Format?,  // write this format, not the one that was packed
}

Options is cli.Cli { command as "COMMAND" }
Pack is cli.Cli { strip as "--strip" }
Unpack is cli.Cli { format as "--format" }

// Each case holds the message for the user.
type Failure = bad_input(Text) | cannot_start(Text) | write_failed(Text)

fn pack(input: cli.FileOrDash, output: cli.FileOrDash, strip: Bool) {
  claim before packer.pack(grid, outline_bytes) {
    any loading.load(_) returned loaded {
      loaded.grid == grid and loaded.outline_bytes == outline_bytes
    }
  }

  claim before io.save_or_print(_) { packer.pack returned _ }
  claim file_changes.save_by_writer never called

  check_input_is_spared(input, output)
  picture = loading.load(input.path(), strip: strip) catch e {
    fail match e {
      netpbm.Problem(problem) => bad_input(input, problem.message)
      png.Problem(problem) => bad_input(input, problem.message)
      io.Error(reason) => Failure.cannot_start("{reason}")
    }
  }

  packed = packer.pack(take picture.grid, picture.outline_bytes)
  io.save_or_print(output.path(), add => add(packed)) catch e { fail Failure.write_failed("{e}") }
}

fn unpack(input: cli.FileOrDash, output: cli.FileOrDash, format: Format?) {
  // Nothing is written unless the checksum was right, and the format can hold the picture.
  claim before conversion.convert(given) {
    any container.read(_) returned found { found == given }
  }

  claim before write_picture(written) {
    any conversion.convert(_) returned converted { converted == written }
  }

  claim before io.save_or_print(_) { container.read returned _ and conversion.convert returned _ }
  claim before file_changes.save_by_writer(_) {
    container.read returned _ and conversion.convert returned _
  }

  check_input_is_spared(input, output)
  file = read_packed(input.path()) catch e {
    fail match e {
      container.Problem(problem) => bad_input(input, problem.message)
      io.Error(reason) => Failure.cannot_start("{reason}")
    }
  }

  contents = container.read(file) catch problem { fail bad_input(input, problem.message) }
  picture = conversion.convert(contents, format) catch problem {
    fail bad_input(input, problem.message)
  }

  write_picture(picture, output.path()) catch e {
    fail match e {
      container.Problem(problem) => bad_input(input, problem.message)
      io.Error(reason) => Failure.write_failed("{reason}")
    }
  }
}

fn write_picture(picture: Output, path: Path?) {
  if path is some(name) and is_ordinary(name) {
    // Writing to such a file never waits, so another core can decode meanwhile.
    file_changes.save_by_writer(name, (edit out) => {
      printer.print_on_two_cores(picture, bytes => out.add(bytes))
    })
  } else {
    io.save_or_print(path, add => printer.print(picture, add))
  }
}

// Whether the name is free or is a regular file's, and isn't a link, a pipe or a device.
fn is_ordinary(path: Path) -> Bool {
  found = file_details.metadata(path, follow: false) catch _ { return false }
  found is none or found?.kind == :file
}

fn check_input_is_spared(input: cli.FileOrDash, output: cli.FileOrDash) {
  found = clash.find(input.path(), output.path()) catch e {
    fail match e {
      :input(reason) => Failure.cannot_start("{reason}")
      :output(reason) => Failure.write_failed("{reason}")
    }
  }

  if found is some(reason) { fail Failure.cannot_start(reason.message) }
}

// Another kind of file may be huge, so it's refused before the rest of it is read.
fn read_packed(path: Path?) -> List<u8> {
  var reader = io.reader_or_stdin(path)
  _ = reader.fill(container.header_start)
  container.check_start(reader.buffered())
  reader.read_all()
}

fn bad_input(input: cli.FileOrDash, message: Str) -> Failure {
  name = if input.path() is none { "standard input" } else { input.text() }
  :bad_input("{name}: {message}")
}

fn run(command: Command) {
  match command {
    :pack(picture, packed, options) => pack(picture, packed, options.strip)
    :unpack(packed, picture, options) => unpack(packed, picture, options.format)
  }
}

fn main() -> u8 {
  // The coder's tables about fill a core's cache, and only spread evenly over it in huge pages.
  cores.use_huge_pages()
  options = cli.read<Options>("fewcolor") catch e { return cli.report(e) }
  run(options.command) catch failure {
    return match failure {
      :bad_input(message) => report(1, message)
      :cannot_start(message) => report(2, message)
      :write_failed(message) => report(3, message)
    }
  }

  0
}

fn report(exit_code: u8, message: Str) -> u8 {
  io.report(exit_code, "fewcolor: {system.unquoted_line(message)}")
}
