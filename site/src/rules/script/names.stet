// How a script writes a name or a title, and finds what one stands for.
import unicode

// `number` tells apart several that have the same name, and counts from 1.
pub data Name { text: Text, is_quoted: Bool = false, number: Int? = none }

// The forms only make text that's like this already, but a series file can have any.
pub fn one_line(text: Str) -> Text { unicode.trim(text.replace("\r", " ").replace("\n", " ")) }

pub fn key_of(name: Str) -> Text { unicode.name_key(one_line(name)) }

// Whatever isn't wholly in quotes is a name just as it stands.
pub fn read_name(written: Str) -> Name {
  text = unicode.trim(written)
  read_quoted(text) else Name { text }
}

fn read_quoted(text: Str) -> Name? {
  (inside, closed) = (try text.strip_prefix("\"")).cut_last('"')
  tail = unicode.trim(try closed)
  if inside.replace("\"\"", "").has('"') { return none }
  name = Name { text: unicode.trim(inside.replace("\"\"", "\"")), is_quoted: true }
  if tail.is_empty() { return name }
  Name { ..name, number: try (try tail.strip_prefix("#")).bytes.parse_digits(10) }
}

pub fn Name.is_nobody(self) -> Bool { not @is_quoted and @text.equals_no_case_ascii("nobody") }

// Cuts at the first `separator` that isn't in quotes. A quote that follows a letter or a digit, as
// in `12" sword`, opens nothing.
pub fn cut_unquoted(text: Str, separator: Str) -> (Str, Str?) {
  lower = text.lower_ascii()
  var is_inside = false
  for at, byte in lower.bytes {
    if byte == '"' {
      is_inside = not is_inside and (at == 0 or lower[at - 1] is not ('a'..='z' | '0'..='9'))
    } else if not is_inside and lower.bytes[at..].starts_with(separator) {
      return (text[..at], text[at + separator.size..])
    }
  }

  (text, none)
}

// The names of some things, scenes, details or states, each of which is known by its position.
pub type Directory { names: List<Text> = [], positions: Map<Text, List<Size>> = Map() }

pub fn Directory.new(names: [Text]) -> Directory {
  var directory = Directory {}
  for name in names { directory.add(name) }
  directory
}

pub fn Directory.add(edit self, name: Str) {
  @positions.get_or_insert(key_of(name), []).push(@names.size)
  @names.push(one_line(name))
}

// It's `:unclear` if several have the name and it has no number, or if its number is wrong.
pub type Lookup = found(Size) | unknown | unclear(count: Size)

pub fn Directory.find(self, name: Name) -> Lookup {
  namesakes = @positions.get(key_of(name.text)) else []
  if name.number is none and namesakes.is_empty() { return :unknown }
  if name.number is none and namesakes.size > 1 { return :unclear(namesakes.size) }
  :found(namesakes.get((name.number else 1) - 1) else return :unclear(namesakes.size))
}

// The name as it's written where something may follow it.
pub fn Directory.spell(self, at: Size) -> Text {
  name = @names[at]
  is_reserved = Name { text: name }.is_nobody() or " {name.lower_ascii()} ".contains(" to ")
  if is_reserved or name.bytes.any(it => it is ',' | ':' | '=' | '"') {
    @spell_quoted(at)
  } else {
    @spell_last(at)
  }
}

// The name as it's written where it takes the rest of the line.
pub fn Directory.spell_last(self, at: Size) -> Text {
  name = @names[at]
  if name.is_empty() or name.starts_with("\"") or @positions[key_of(name)].size > 1 {
    @spell_quoted(at)
  } else {
    name
  }
}

fn Directory.spell_quoted(self, at: Size) -> Text {
  namesakes = @positions[key_of(@names[at])]
  if namesakes.size == 1 { return quoted(@names[at]) }
  "{quoted(@names[at])} #{namesakes.count(other => other <= at)}"
}

pub fn quoted(text: Str) -> Text { "\"{text.replace("\"", "\"\"")}\"" }
