import test_tabs { css, open_tab }

with test_tabs

test "a ribbon joins a panel's place in the reading to its place in the story" {
  tab = open_tab("/?panel=1.4.2")

  // It's the eleventh panel to be read, and the fourth to happen.
  expect tab.attribute(css(".picked .read"), "x") == "101"
  expect tab.attribute(css(".picked .happens"), "x") == "31"
  expect tab.attribute(css(".picked path"), "d")
    == "M101 12C101 55 31 45 31 88h8C39 45 109 55 109 12Z"
  expect tab.texts(css(".braid li"))[..4]
    == ["Chapter 1", "Chapter 2", "Two strays", "The last lesson"]
}

test "a click on a ribbon centers its panel" {
  tab = open_tab("/")
  tab.click(css("g[data-tip^='2.4.3'] .read"))
  expect tab.texts(css("h1")) == ["Chapter 2, page 4, panel 3"]
}

test "the ribbons are really drawn" {
  tab = open_tab("/")
  expect tab.bounding_box(css(".picked .read")).width > 20.0
}

test "a scene's label begins under its first panel" {
  tab = open_tab("/?panel=1.2.1")
  label = tab.bounding_box(css("li", text: "Ambush on the bridge"))
  expect (tab.bounding_box(css(".picked .happens")).x - label.x).abs() < 6.0
}

test "the heavier ribbons are the flashbacks" {
  tab = open_tab("/")
  expect tab.count(css(".braid g.flashback")) == 8
  for place in ["1.4.1", "1.4.2", "1.4.3", "2.2.1", "2.2.2", "2.2.3", "2.4.1", "2.4.2"] {
    expect tab.count(css(".braid g.flashback[data-tip^='{place}']")) == 1
  }
}
