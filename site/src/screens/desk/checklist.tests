import test_tabs { BrowserTab, css, open_tab }

with test_tabs

fn read(tab: BrowserTab, thing: Str, part: Str) -> List<Text> {
  tab.texts(css("[data-card={thing}] {part}"))
}

test "in the flashback the sleeve isn't torn yet, though the reader has seen it torn" {
  tab = open_tab("/?panel=1.4.2")
  expect read(tab, "ren", ".fact") == ["Left sleeve intact", "Cheek unmarked"]
  expect read(tab, "ren", ".not-yet") == [
    "Not torn yet. The reader saw that in 1.2.3, but it happens later.",
    "Not cut yet. The reader saw that in 1.2.3, but it happens later.",
  ]
  expect read(tab, "lantern", ".fact") == ["Paper whole", "Flame unlit", "Held by Master Iwao"]
  expect read(tab, "lantern", ".not-yet b")
    == ["Not ripped yet.", "Not lit yet.", "Not held by The Heron yet."]
  expect tab.count(css("[data-card] .portrait .mark")) == 0
}

test "each line says since when it has been true" {
  tab = open_tab("/?panel=2.3.3")
  expect read(tab, "lantern", ".fact") == ["Paper patched", "Flame unlit", "Held by Mio"]
  expect read(tab, "lantern", ".since") == ["changes here", "since 1.3.1", "changes here"]
  expect tab.count(css(".not-yet")) == 0
  tab.visit("/?panel=1.2.1")
  expect read(tab, "ren", ".since") == ["from the start", "from the start"]
}

test "a character is reminded of a prop that's out of shot" {
  expect read(open_tab("/?panel=2.3.2"), "heron", ".carried")
    == ["Also has, out of shot: Moon lantern"]
  expect read(open_tab("/?panel=2.3.1"), "heron", ".carried").is_empty()
}

test "the references match exactly, so the panel that was inked wrongly isn't one" {
  tab = open_tab("/?panel=1.4.2")
  expect read(tab, "ren", ".references .place") == ["2.4.1", "2.2.2", "1.1.2", "1.1.3"]
  tab.click("Show all 5")
  expect read(tab, "ren", ".references .place") == ["2.4.1", "2.2.2", "1.1.2", "1.1.3", "1.2.1"]
  expect read(tab, "lantern", ".references .place") == ["1.4.1"]
}

test "a look that has never been inked has no reference" {
  expect read(open_tab("/?panel=2.3.2"), "heron", ".references")
    == ["No reference: no other inked panel matches exactly."]
}

test "the portrait has this panel's marks, and a left sleeve is on the reader's right" {
  tab = open_tab("/?panel=1.3.3")
  expect tab.count(css(".portrait .mark")) == 2
  expect tab.attribute(css(".portrait [data-mark=tear]"), "transform") == "translate(75 96)"
}
