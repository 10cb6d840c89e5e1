// The names of the hidden, partial file that std writes an output to. A save removes a file that
// has the name it wants, taking it for one that a killed run left. std has no call that gives these
// names, so test/partial_file.py checks them against real runs.
import fnv

const ending = ".saving~"

// A longer name is cut, between characters if it's UTF-8.
const max_stem_size = 222

// The first name that a save of this output tries. If that's in use, it tries numbered ones,
// without a limit. So this also gives the input's own name, if it's one of those.
pub fn names_for(output: [u8], input: [u8]) -> List<List<u8>> {
  start = concat([".", stem_of(output), ".", fnv.hash_64(output.lower_ascii()).hex(16)])
  var names: List<List<u8>> = [concat([start, ending])]
  if input.strip_prefix(concat([start, "-"]))?.strip_suffix(ending)?.parse_digits(10) is not none {
    names.push(input.list())
  }

  names
}

fn stem_of(name: [u8]) -> [u8] {
  if name.size <= max_stem_size { return name }

  var end = max_stem_size
  while end > max_stem_size - 3 and name[end] is 0x80..=0xbf { end -= 1 }
  name[..end]
}
