// Finds out whether writing the output would destroy the input. There are two ways that it could:
// - The output is the input, under any name or behind a dash.
// - The input has the name of the hidden, partial file that std writes the output to. A save
//   removes such a file, taking it for one that a killed run left.
import file_details
import fnv
import io
import system
import unix { FileInfo }

pub table Clash | message: Str {
  same_file     | "the output would overwrite the input"
  partial_file  | "the input is the output's hidden, partial file, and would be deleted"
}

// Which of the two files couldn't be looked up.
pub type LookupError = input(io.Error) | output(io.Error)

// With no path, it's standard input or output.
pub fn find(input: Path?, output: Path?) -> Clash? fails LookupError {
  from = file_behind(input, "/dev/stdin") catch e { fail LookupError.input(e) }
  to = file_behind(output, "/dev/stdout") catch e { fail LookupError.output(e) }
  source = try from
  if to is some(target) and source.is_same_file(target) { return :same_file }

  path = try output
  is_partial = is_partial_file(source, real_name(input else "/dev/stdin"), path) catch e {
    // A save can't remove what can't be reached, and will say so itself.
    if e.reason is :missing | :not_folder | :invalid | :denied { return none }
    fail LookupError.output(e)
  }

  if is_partial { :partial_file } else { none }
}

// The file that a path names, or with no path, the one that the stream is redirected to. A terminal
// or a socket doesn't count, since one may well be both streams.
fn file_behind(path: Path?, stream: Path) -> io.Stat? {
  if path is some(name) { return io.stat(name) }

  // A stream still works on a system that has no name for it.
  found = try (io.stat(stream) catch _ { none })
  if found.kind is :file | :block_device { found } else { none }
}

// A file's own name, past any links. If those can't be followed, as for a pipe, it's the path's.
fn real_name(path: Path) -> List<u8> {
  whole = io.real_path(path) catch _ { return path.name()?.bytes else [] }
  system.raw_name_bytes(whole.cut_last('/').1 else whole)
}

// The partial file is beside the file that the output leads to.
fn is_partial_file(input: io.Stat, input_name: [u8], output: Path) -> Bool {
  target = file_details.resolve_link(output)
  target_name = target.name() else return false
  folder = match FileInfo.open_parent(target, :read) {
    :ok(opened) => opened
    :failed(reason) => fail io.error(output, reason)
  }

  for name in partial_names(target_name.bytes, input_name) {
    match FileInfo.stat(:below(folder.id(), name), false) {
      :ok(found) => if (found.device, found.inode) == (input.device, input.inode) { return true }
      :failed(:missing) => {}
      :failed(reason) => fail io.error(output, reason)
    }
  }

  false
}

// std has no call that gives a partial file's name, so its scheme is repeated here, and
// test/partial_file.py checks that against real runs.
const ending = ".saving~"

// A longer name is cut, between characters if it's UTF-8.
const max_stem_size = 222

// The first name that a save of this output tries. If that's in use, it tries numbered ones,
// without a limit. So this also gives the input's own name, if it's one of those.
fn partial_names(output: [u8], input: [u8]) -> List<List<u8>> {
  start = concat([".", stem_of(output), ".", fnv.hash_64(output.lower_ascii()).hex(16)])
  var names: List<List<u8>> = [concat([start, ending])]
  if input.strip_prefix(concat([start, "-"]))?.strip_suffix(ending)?.parse_digits(10) is not none {
    names.push(input.list())
  }

  names
}

fn stem_of(name: [u8]) -> [u8] {
  if name.size <= max_stem_size { return name }

  var end = max_stem_size
  while end > max_stem_size - 3 and name[end] is 0x80..=0xbf { end -= 1 }
  name[..end]
}
