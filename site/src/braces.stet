// Follows the braces of JSON that comes a chunk at a time, and passes over those in its strings.
const string_marks = ascii_set("\"\\\n")

pub type Walk { depth: Int = 0, is_in_string: Bool = false, is_escaped: Bool = false }

pub fn Walk.new() -> Walk { Walk {} }

// Returns the position after the first brace that leaves `depth` of them open, or none if that's
// in a later chunk. It also stops after a brace that was never opened, and after a line break in a
// string, which can only be damage.
pub fn Walk.past(edit self, chunk: [u8], depth: Int) -> Size? {
  var at: Size = 0
  while at < chunk.size {
    if @is_in_string and not @is_escaped { at += try chunk[at..].find_in(string_marks) }
    byte = chunk[at]
    at += 1
    match byte {
      '\n' if @is_in_string => return at
      _ if @is_escaped => @is_escaped = false
      '\\' => @is_escaped = @is_in_string
      '"' => @is_in_string = not @is_in_string
      '{' | '}' => {
        @depth += if byte == '{' { 1 } else { -1 }
        if @depth == depth or @depth < 0 { return at }
      }
      else => {}
    }
  }

  none
}
