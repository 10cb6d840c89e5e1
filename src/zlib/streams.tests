// Reads streams back, for the tests of several modules.
import ./inflater { Inflater }

// What a stream inflates to. It has to be sound, and to end with its last byte.
pub fn inflate_whole(stream: [u8]) -> List<u8> {
  var reader = Inflater.new()
  expect not reader.fill(stream, u32.max_value())
  expect reader.has_ended() and reader.has_read_all(stream)
  reader.ready().list()
}
