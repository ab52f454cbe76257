// Reads a script's lines. What its names stand for is left to the planner.
import unicode
import ../series { Number, Place }
import ./names { Name, cut_unquoted, read_name }

// Lines count from 1.
pub data Mistake { line: Int, text: Text }

pub data Script {
  headings: List<Heading> = [],
  entries: List<Entry> = [],
  mistakes: List<Mistake> = [],
}

// A `Scene:` line, and what's said of the scene under it.
pub data Heading { line: Int, title: Name, time: Text? = none, befores: List<Mention> = [] }
pub data Mention { line: Int, name: Name }

// A panel's lines. It only lacks a heading or a place in a script that has mistakes.
pub data Entry {
  line: Int,
  heading: Size?,
  place: Place?,
  caption: Text,
  was: Origin? = none,
  cast: List<Mention>? = none,
  dialogue: Text? = none,
  changes: List<Change> = [],
}

pub data Origin { line: Int, place: Place }
pub data Change { line: Int, thing: Name, event: Event }

pub type Event =
  | state(detail: Name, state: Name)
  | handover(from: Name?, to: Name)
  | dies
  | destroyed

// Gives up on a line.
pub data Fault { why: Text }

const place_form = "A place is a chapter, a page and a panel, each from 0 to 9999, as in 3.1.1."

pub fn read_script(text: Str) -> Script {
  var script = Script {}
  for index, written in text.lines() {
    line = index + 1
    script.read_line(line, unicode.trim(written)) catch Fault(it) {
      script.mistakes.push(Mistake { line, text: it.why })
    }
  }

  script
}

fn Script.read_line(edit self, line: Int, text: Str) {
  if text.is_empty() { return }
  if text[0].is_digit() { return @begin_panel(line, text) }
  if text.strip_prefix("-") is some(rest) {
    change = read_change(line, rest)
    @entries[@open_entry()].changes.push(change)
    return
  }

  (label, after) = text.cut(':')
  value = unicode.trim(after else "")
  keyword = if after is none { "" } else { unicode.trim(label).lower_ascii() }
  match keyword {
    "scene" => @headings.push(Heading { line, title: read_name(value) })
    "when" => @headings[@open_heading()].time = Text(value)
    "before" => @headings[@open_heading()].befores.push(Mention { line, name: read_name(value) })
    "was" => @entries[@open_entry()].read_was(line, value)
    "with" => @entries[@open_entry()].read_with(line, value)
    "says" => @entries[@open_entry()].read_says(value)
    else => fail Fault {
      why: "This can't be read. Begin with a place, a dash, Scene:, When:, Before:, Was:, With: or Says:.",
    }
  }
}

fn Script.open_heading(self) -> Size {
  Size.of(@headings.size - 1) else fail Fault { why: "This needs a “Scene:” line above it." }
}

fn Script.open_entry(self) -> Size {
  if @entries.last() is some(entry) and entry.line > (@headings.last()?.line else 0) {
    return @entries.size - 1
  }

  fail Fault { why: "This needs a panel above it, which begins with a place such as 3.1.1." }
}

// Even a faulty line begins a panel, so that the lines below it aren't blamed for that.
fn Script.begin_panel(edit self, line: Int, text: Str) {
  (word, caption) = first_word(text)
  place = read_place(word)
  @entries.push(Entry { line, heading: Size.of(@headings.size - 1), place, caption })
  if place is none { fail Fault { why: place_form } }
  _ = @open_heading()
}

fn Entry.read_was(edit self, line: Int, value: Str) {
  if @was is not none { fail repeated("Was") }
  @was = Origin { line, place: read_place(value) else fail Fault { why: place_form } }
}

// The names on a second line still count, so that their changes aren't blamed too.
fn Entry.read_with(edit self, line: Int, value: Str) {
  is_repeated = @cast is not none
  var cast = @cast else List<Mention>(), unread: Str? = value
  while unread is some(text) {
    (name, rest) = cut_unquoted(text, ",")
    if not unicode.trim(name).is_empty() { cast.push(Mention { line, name: read_name(name) }) }
    unread = rest
  }

  @cast = cast
  if is_repeated { fail repeated("With") }
}

fn Entry.read_says(edit self, value: Str) {
  if @dialogue is not none { fail repeated("Says") }
  @dialogue = Text(value)
}

fn repeated(keyword: Str) -> Fault { Fault { why: "This panel already has a “{keyword}:” line." } }

fn first_word(text: Str) -> (Str, Str) {
  (word, rest) = unicode.split_prefix_where(unicode.trim(text), it => not it.is_space())
  (word, unicode.trim(rest))
}

fn read_place(text: Str) -> Place? {
  [chapter, page, number] = text.split_text(".") else return none
  Place {
    chapter: try read_number(chapter),
    page: try read_number(page),
    number: try read_number(number),
  }
}

fn read_number(text: Str) -> Number? { Number.of(try text.bytes.parse_digits(10)) }

fn read_change(line: Int, text: Str) -> Change {
  (thing, rest) = cut_unquoted(text, ":")
  event = read_event(rest else "") else fail Fault {
    why: "This can't be read. After the thing and a colon comes “Cheek = cut”, “to Ren”, “from Mio to Ren”, “dies” or “destroyed”.",
  }

  Change { line, thing: read_name(thing), event }
}

fn read_event(text: Str) -> Event? {
  if cut_unquoted(text, "=") is (detail, some(state)) {
    return :state(read_name(detail), read_name(state))
  }

  (word, rest) = first_word(text)
  match word.lower_ascii() {
    "dies" if rest.is_empty() => :dies
    "destroyed" if rest.is_empty() => :destroyed
    "to" if not rest.is_empty() => :handover(none, read_name(rest))
    "from" => {
      (giver, taker) = cut_unquoted(rest, " to ")
      :handover(read_name(giver), read_name(try taker))
    }
    else => none
  }
}
