import test_tabs { BrowserTab, css, open_tab }
import ../steps { count_flagged, read_card }

with test_tabs

fn editing(thing: Str) -> BrowserTab {
  tab = open_tab("/?screen=cast&thing={thing}")
  tab.click("Edit")
  tab
}

test "a new prop is carried by its first holder from the start" {
  tab = open_tab("/?screen=cast")
  tab.click("New prop")
  tab.type("Name", "Oilpaper umbrella")
  tab.type("Figure", "Umbrella")
  tab.type("Who has it when the story begins", "Mio")
  tab.click("Save")
  tab.visit("/?panel=2.4.1")
  expect read_card(tab, "mio", ".carried") == ["Also has, out of shot: Oilpaper umbrella"]
}

test "blank and repeated names are refused" {
  tab = editing("shrine")
  tab.type("Name", " ren ")
  tab.click("Save")
  expect tab.is_visible("Something else is already called “ren”.")
  tab.type("Name", "Shrine")
  tab.click("Add a detail")
  tab.click("Save")
  expect tab.is_visible("Give each detail a name of its own.")
  tab.type("Detail", "Gate")
  tab.click("Add a state")
  expect tab.value(css(".state:nth-of-type(3) select")) == "tear"
  tab.type("Can be", "Intact")
  tab.click("Save")
  expect tab.is_visible("Give each state of “Gate” a name of its own.")
  tab.type("Can be", "fallen")
  tab.click("Save")
  expect tab.texts(css(".fact")) == ["Gate intact"] and count_flagged(tab) == "3"
}

test "renaming a state renames it everywhere, and flags nothing" {
  tab = editing("mio")
  tab.type(css(".state:nth-of-type(3) input"), "scalded")
  tab.click("Save")
  expect tab.texts(css(".fact strong")) == ["unhurt", "scalded", "wrapped"]
  expect count_flagged(tab) == "3"
}

test "a state that's in use can't be removed, but its whole detail can" {
  tab = editing("ren")
  tab.click("Remove “cut”")
  tab.click("Save")
  expect tab.is_visible("“cut” can't be removed, since panel 1.2.3 uses it.")
  tab.click(css("[aria-label='Detail Cheek'] [aria-label='Remove this detail']"))
  tab.click("Save")
  expect tab.texts(css(".fact"))
    == ["Left sleeve intact", "Left sleeve torn", "Left sleeve patched"]
}

test "deleting a character leaves what they held with nobody" {
  tab = editing("heron")
  tab.click("Delete character")
  tab.visit("/?panel=2.3.1")
  expect tab.texts(css("[data-card] h3")) == ["Moon lantern", "Gray sword", "Hill shrine"]
  expect tab.count(css(".fact", text: "Held by nobody")) == 2
}

test "a form that another tab has overtaken doesn't erase that tab's work" {
  (first, second) = (editing("mio"), editing("mio"))
  second.type("Name", "Mio Sato")
  second.click("Save")
  first.click("Save")
  expect first.is_visible("Another tab has changed this meanwhile. Cancel, and open it again.")
  expect second.texts(css("h1")) == ["Mio Sato"]
}

test "a prop that was inked in a deleted character's hands is no reference for it lying loose" {
  tab = editing("heron")
  tab.click("Delete character")
  tab.visit("/?panel=2.3.1")
  expect read_card(tab, "lantern", ".fact").last() == "Held by nobody"
  expect read_card(tab, "lantern", ".references")
    == ["No reference: no other inked panel matches exactly."]
  expect read_card(tab, "lantern", ".problem b") == ["Inked differently from the story."]
}
