import test_tabs { BrowserTab, css, open_tab, role }

with test_tabs

fn heading(tab: BrowserTab) -> Text { tab.texts(css("h1")).join("") }

test "the desk opens at the first panel that needs inking" {
  tab = open_tab("/")
  expect heading(tab) == "Chapter 1, page 4, panel 2"
  expect tab.is_visible("Flashback") and tab.is_visible("The last lesson · Three years ago")
}

test "each thing links to its neighbors in the story" {
  tab = open_tab("/")
  expect tab.texts(css(".before strong")) == ["Ren", "Master Iwao", "Moon lantern", "Workshop"]
  expect tab.texts(css(".before .place")) == ["2.4.2", "1.4.1", "1.4.1", "1.4.1"]
  expect tab.texts(css(".after small"))
    == ["Inked wrongly", "Same as here", "Held by Ren", "Same as here"]
}

test "in reading order, the links say what the reader last saw" {
  tab = open_tab("/")
  tab.click("Reading order")
  expect tab.texts(css(".before .place")) == ["1.3.3", "1.4.1", "1.4.1", "1.4.1"]
  expect tab.texts(css(".before [data-thing=ren] small")) == ["Left sleeve torn · Cheek cut"]
}

test "a thing with no earlier appearance has no link and no thread" {
  tab = open_tab("/?panel=1.2.1")
  expect tab.texts(css(".before [data-thing=bridge] small")) == ["First appearance"]
  expect tab.count(css(".before > svg path")) == 2 and tab.count(css(".after > svg path")) == 3
  expect tab.texts(css(".after .place")) == ["1.2.3", "1.2.3", "1.2.2"]
}

test "a link centers its panel, and Back returns" {
  tab = open_tab("/")
  tab.click(css(".before [data-thing=ren] a"))
  expect heading(tab) == "Chapter 2, page 4, panel 2"
  tab.back()
  expect heading(tab) == "Chapter 1, page 4, panel 2"
}

test "the arrows step through the chosen order, and stop at its ends" {
  tab = open_tab("/?panel=1.1.1")
  tab.click("Previous panel")
  expect heading(tab) == "Chapter 2, page 2, panel 3"
  tab.click("Next panel")
  expect not tab.is_visible("Flashback")
  tab.click("Reading order")
  expect tab.is_disabled("Previous panel") and not tab.is_disabled("Next panel")
}

test "a link to a panel that has gone says so" {
  expect heading(open_tab("/?panel=gone")) == "That panel isn't in this series"
}

test "the next appearance follows the chosen order" {
  tab = open_tab("/?panel=1.3.3")
  expect tab.texts(css(".after .place")) == ["2.1.1"]
  tab.click("Reading order")
  expect tab.texts(css(".after .place")) == ["1.4.2"]
}

test "a link to inked art that lacks the thing doesn't say that it's the same" {
  tab = open_tab("/?panel=1.3.3")
  tab.click("Edit panel")
  tab.type(css("#cast"), "mi")
  tab.click(role(:option, "Mio"))
  tab.click("Save")
  tab.press("right")
  expect tab.texts(css(".before [data-thing=mio] .place")) == ["1.3.3"]
  expect tab.texts(css(".before [data-thing=mio] small")) == ["Missing from the art"]
}
