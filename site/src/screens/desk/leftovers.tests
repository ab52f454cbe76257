// What's taken off an inked panel's list, but is still in its art.
import test_tabs { BrowserTab, css, open_tab }
import ../../forms/panel_steps { list, unlist }
import ../../steps { count_flagged, download, open_file, read_card }

with test_tabs

const flag = "Still in the inked art"

fn take_out(tab: BrowserTab, name: Str) {
  tab.click("Edit panel")
  unlist(tab, name)
  tab.click("Save")
}

fn put_back(tab: BrowserTab, name: Str) {
  tab.click("Edit panel")
  list(tab, name)
  tab.click("Save")
}

fn open_with_iwao_left_over() -> BrowserTab {
  tab = open_tab("/?panel=2.4.3")
  tab.click("Mark as inked")
  take_out(tab, "Master Iwao")
  expect count_flagged(tab) == "3"
  tab
}

test "a dead man who's taken off the list is flagged on the desk until he's painted out" {
  set_time_limit(2m)
  tab = open_with_iwao_left_over()
  expect tab.texts(css("[aria-label='Master Iwao'] .problem b")) == ["{flag}."]
  expect tab.count(css(".stage [data-thing=iwao]")) == 0
  tab.click(each("Mark as redrawn", "Back to pencil"))
  expect count_flagged(tab) == "2" and tab.count(css(".problem")) == 0
}

test "what's left over is listed under Contradictions, and marking it as redrawn leaves the rest" {
  tab = open_with_iwao_left_over()
  tab.visit("/?screen=contradictions")
  expect tab.texts(css("li:last-child :is(.rubric, h2, button)"))
    == ["Chapter 2, page 4, panel 3 · Master Iwao", flag, "Mark as redrawn"]
  tab.click(css("li:last-child button"))
  expect tab.texts(css("li .place")) == ["1.4.3", "2.3.3"]
}

test "deleting a leftover character under Cast takes him out of the art" {
  tab = open_with_iwao_left_over()
  tab.visit("/?screen=cast&thing=iwao")
  for label in ["Edit", "Delete character"] { tab.click(label) }
  tab.visit("/?panel=2.4.3")
  expect tab.texts(css("aside h3")) == ["Ren", "Mio", "Moon lantern", "Hill shrine"]
}

fn bridge_links(tab: BrowserTab) -> (List<Text>, List<Text>) {
  tab.visit("/?panel=1.2.1")
  next = tab.texts(css(".after [data-thing=bridge] .place"))
  (read_card(tab, "bridge", ".references .place"), next)
}

test "a room that's left over is no appearance and no reference, until it's put back" {
  set_time_limit(2m)
  tab = open_tab("/?panel=1.2.2")
  shapes = tab.count(css(".stage > figure .art *"))
  take_out(tab, "Willow Bridge")
  expect count_flagged(tab) == "4" and tab.count(css(".stage > figure .art *")) == shapes
  expect bridge_links(tab) == (["1.2.3", "1.3.1"], ["1.2.3"])
  tab.visit("/?panel=1.2.2")
  put_back(tab, "Willow Bridge")
  expect count_flagged(tab) == "3"
  expect bridge_links(tab) == (["1.2.2", "1.2.3", "1.3.1"], ["1.2.2"])
}

test "what's left over is still flagged after a download, in another browser" {
  (tab, other) = (open_tab("/?panel=1.2.2"), open_tab("/", browser: "studio"))
  take_out(tab, "Willow Bridge")
  open_file(other, download(tab))
  expect count_flagged(other) == "4"
}

test "art that was wrong is still wrong once the thing is put back" {
  tab = open_tab("/?panel=1.4.3")
  take_out(tab, "Ren")
  expect tab.count(css(".stage > figure [data-mark=tear]")) == 1
  put_back(tab, "Ren")
  expect tab.texts(css(".problem b")) == ["Inked differently from the story."]
}

test "As inked is refused once another tab has taken the thing out" {
  (first, second) = (open_tab("/?panel=1.1.3"), open_tab("/?panel=1.1.3"))
  first.click("How Ren was inked")
  first.type("Left sleeve", "torn")
  take_out(second, "Ren")
  first.click("Save")
  expect first.is_visible("Another tab has changed this meanwhile. Cancel, and open it again.")
}
