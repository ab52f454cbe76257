// Finds positions in a file that may be too large to read at once. Each search begins at `start`,
// and gives the file's end if it finds nothing.
import ./braces { Walk }

const first_chunk_size = 1 << 16
const chunk_size = 1 << 20

// Just after the brace that opens the next JSON object.
pub fn into_object(file: File, start: Int) -> Int {
  var walk = Walk()
  await search(file, start, chunk => walk.past(chunk, depth: 1))
}

// Just after the brace that closes the next JSON object, whatever is nested in it.
pub fn past_object(file: File, start: Int) -> Int {
  var walk = Walk()
  await search(file, start, chunk => walk.past(chunk, depth: 0))
}

pub fn past_byte(file: File, start: Int, byte: u8) -> Int {
  await search(file, start, chunk => chunk.find(byte).map(at => at + 1))
}

// A part that can't be read comes back empty.
pub fn text_of(file: File, start: Int, end: Int) -> Text {
  await Files.read_text(Files.slice(file, start, end)) else ""
}

// The first position that `find` gives in a chunk.
fn search(file: File, start: Int, find: fn([u8]) -> Size?) -> Int {
  var from = start, size = first_chunk_size
  while from < Files.size(file) {
    chunk = await Files.read_bytes(Files.slice(file, from, from + size)) else break
    if find(chunk) is some(at) { return from + at }
    (from, size) = (from + size, chunk_size)
  }

  Files.size(file)
}
