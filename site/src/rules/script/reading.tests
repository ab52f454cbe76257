fn name(text: Str) -> Name { Name { text } }

fn faulty_lines(lines: [Str]) -> List<Int> {
  read_script(lines.map(it => Text(it)).join("\n")).mistakes.map(it => it.line)
}

test "every kind of line is read, whatever its case and indent, and blank lines are counted" {
  script = read_script("""
    SCENE: The road north\r
      when : Two days later: dusk
    Before: The fire

    \u{3000}3.1.01\t"Run!" Ren shouts.
    Says: "Mine," he says.
    with: Ren,Moon lantern ,
    Was: 1.2.2
    - Ren: Cheek = cut = deep
    -Moon lantern : To Ren
    - Gray sword: FROM Ren TO nobody
    - Mio: Dies
    - Workshop: destroyed
    """)

  expect script.mistakes.is_empty()
  expect script.headings == [
    Heading {
      line: 1,
      title: name("The road north"),
      time: "Two days later: dusk",
      befores: [Mention { line: 3, name: name("The fire") }],
    },
  ]

  expect script.entries == [
    Entry {
      line: 5,
      heading: 0,
      place: Place { chapter: 3, page: 1, number: 1 },
      caption: `"Run!" Ren shouts.`,
      was: Origin { line: 8, place: Place { chapter: 1, page: 2, number: 2 } },
      cast: ["Ren", "Moon lantern"].map(it => Mention { line: 7, name: name(it) }),
      dialogue: `"Mine," he says.`,
      changes: [
        Change { line: 9, thing: name("Ren"), event: :state(name("Cheek"), name("cut = deep")) },
        Change { line: 10, thing: name("Moon lantern"), event: :handover(none, name("Ren")) },
        Change {
          line: 11,
          thing: name("Gray sword"),
          event: :handover(name("Ren"), name("nobody")),
        },
        Change { line: 12, thing: name("Mio"), event: :dies },
        Change { line: 13, thing: name("Workshop"), event: :destroyed },
      ],
    },
  ]
}

test "a line that can't be read is the only one that's blamed" {
  line = each(
    "Ren walks in.",
    "Shot: wide",
    "With",
    "Was: 1.2",
    "Was:",
    "3.1",
    "3.1.1.1",
    "3.1.10000",
    "3.1.+1",
    "3.1.2: Ren",
    "-",
    "- Ren",
    "- Ren:",
    "- Ren: dies twice",
    "- Lamp: to",
    "- Lamp: from Ren",
    "- Lamp: from Ren to",
    "- Lamp: from to Ren",
  )
  expect faulty_lines(["Scene: A", "3.1.1", line, "With: Ren", "- Ren: dies"]) == [3]
}

test "a line needs its scene or its panel above it" {
  expect faulty_lines(["When: now", "Before: A", "With: Ren", "3.1.1", "With: Ren"]) == [1, 2, 3, 4]
  expect faulty_lines(["Scene: A", "3.1.1", "Scene: B", "Says: Hm.", "Was: 1.1.1", "- Ren: dies"])
    == [4, 5, 6]
}

test "a panel has each of its lines once, so that no words are lost unseen" {
  line = each("Was: 1.1.1", "With:", "Says:")
  expect faulty_lines(["Scene: A", "3.1.1", line, line, "3.1.2", line]) == [4]
}

test "a faulty place still begins a panel" {
  expect faulty_lines(["Scene: A", "3.1.1", "With: Ren", "3.1.x", "With: Ren"]) == [4]
}
