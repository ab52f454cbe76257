import json

type Piece = quote | backslash | open | close | line_break | letter

table text_of(piece: Piece) -> Str {
  :quote      => "\""
  :backslash  => "\\"
  :open       => "\{"
  :close      => "}"
  :line_break => "\n"
  :letter     => "月"
}

test "an object's end is found whatever its strings have, wherever a chunk ends" (
  pieces: List<Piece>,
) {
  words = pieces.map(piece => Text(text_of(piece))).join("")
  object = json.fill(`{"a":{"b":?},"c":?}`, words, words)
  text = concat([object, `,"d":{}}`])
  for split in 0..=text.size {
    var walk = Walk()
    end = walk.past(text[..split], 0) else walk.past(text[split..], 0).map(at => split + at)
    expect end == object.size
  }
}
