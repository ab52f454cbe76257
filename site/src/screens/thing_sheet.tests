import test_tabs { css, open_tab }

with test_tabs

test "a sheet has each look in story order, with the panels that show it" {
  tab = open_tab("/?panel=1.4.2")
  tab.click(css("[data-card=ren] h3 a"))
  expect tab.texts(css(".era h2"))
    == ["From Two strays", "From Ambush on the bridge", "From Needle and thread"]
  expect tab.texts(css(".era:nth-child(2) .fact")) == ["Left sleeve torn", "Cheek cut"]
  expect tab.texts(css(".era:nth-child(2) .place")) == ["1.2.3", "1.3.1", "1.3.2", "1.3.3", "2.1.1"]
  expect [1, 2, 3].map(n => tab.count(css(".era:nth-child({n}) > .portrait [data-mark=tear]")))
    == [0, 1, 0]
  expect tab.count(css(".braid .picked")) == 18
}

test "a prop's sheet follows it from hand to hand" {
  tab = open_tab("/?screen=cast")
  tab.click(css("[aria-label=Props] li:first-child a"))
  expect tab.texts(css(".fact:last-child strong"))
    == ["Master Iwao", "Ren", "Ren", "The Heron", "Mio", "Mio"]
  expect tab.texts(css(".new strong"))
    == ["Ren", "lit", "ripped", "unlit", "The Heron", "patched", "Mio", "lit"]
}

test "a sheet starts a new look at the thing's end, and marks each from there on" {
  tab = open_tab("/?panel=1.2.3")
  for label in ["Change Gray sword here", "Is destroyed here", "Save"] { tab.click(label) }
  tab.visit("/?screen=cast&thing=sword")
  expect tab.count(css(".era")) == 3
  expect [1, 2, 3].map(n => tab.texts(css(".era:nth-child({n}) :is(.badge, .place)")).join(" "))
    == ["1.2.2", "Destroyed 1.2.3 2.3.1", "Destroyed 2.3.2"]
}

test "a character's looks are marked from the panel of their death" {
  tab = open_tab("/?screen=cast&thing=iwao")
  expect tab.texts(css(".era :is(.badge, .place)"))
    == ["2.4.2", "1.4.1", "1.4.2", "1.4.3", "Dead", "2.2.3", "2.4.3"]
}
