// With so few pieces, names often clash with each other and with the script's own marks.
pub type Piece = u8 where it < 24

const pieces: List<Text> = [
  "Ren", "ren", "nobody", "to", "from", "dies", "With", "1.1.1", "#2", "é", "e\u{301}", "\u{feff}",
  "\"", "\"", ",", ":", "=", "-", " ", " ", "\n", "\r", "\t", "\u{3000}",
]

pub fn awkward(picks: [Piece]) -> Text { picks.map(it => pieces[it]).join("") }

expect read_name(" Mio ") == Name { text: "Mio" }
expect read_name(`"Mio, ""the fox"""`) == Name { text: `Mio, "the fox"`, is_quoted: true }
expect read_name(`"Two strays" #2`) == Name { text: "Two strays", is_quoted: true, number: 2 }
expect read_name("Round #2") == Name { text: "Round #2" }
expect read_name(`"Run," she said`) == Name { text: `"Run," she said` }
expect read_name(`"Yes" or "no"`) == Name { text: `"Yes" or "no"` }
expect read_name("Nobody").is_nobody() and not read_name(`"nobody"`).is_nobody()

expect cut_unquoted(`"a, b", c`, ",") == (`"a, b"`, some(" c"))
expect cut_unquoted(`12" sword, Ren`, ",") == (`12" sword`, some(" Ren"))
expect cut_unquoted("Ren TO Mio", " to ") == ("Ren", some("Mio"))

test "a name that several share needs its number" {
  scenes = Directory(["Dawn", "Dusk", "DAWN"])
  expect scenes.find(read_name("dusk")) == :found(1)
  expect scenes.find(read_name("Noon")) == :unknown
  expect scenes.find(read_name(`"dawn" #2`)) == :found(2)
  expect scenes.find(read_name(each("Dawn", `"Dawn" #0`, `"Dawn" #3`))) == :unclear(2)
}

test "any name is found again from its spelling, whatever follows it" (picks: List<List<Piece>>) {
  directory = Directory(picks.map(it => awkward(it)))
  for at in 0..picks.size {
    expect directory.find(read_name(directory.spell_last(at))) == :found(at)
    spelled = directory.spell(at)
    expect directory.find(read_name(spelled)) == :found(at) and not read_name(spelled).is_nobody()
    for separator in [",", ":", "=", " to "] {
      line = "{spelled}{separator}rest"
      expect cut_unquoted(line, separator) == (spelled[..], some("rest"))
    }
  }
}
