import test_tabs { css, open_tab }

with test_tabs

test "each contradiction is explained, and counted in the bar" {
  tab = open_tab("/")
  expect tab.texts(css("nav .badge")) == ["3"]
  tab.click(css("nav a:has(.badge)"))
  expect tab.texts(css("li .place")) == ["1.4.3", "2.3.3", "2.4.3"]
  expect tab.texts(css(".explanation")) == [
    "The art has “Left sleeve torn”, but the story calls for “Left sleeve intact”.",
    "It's recorded as coming from Ren, but The Heron has it at this point.",
    "Master Iwao died in 2.2.3, which is earlier in the story.",
  ]
  expect tab.count(css("figure:first-child .mark")) == 1
  expect tab.count(css("figure:last-child .mark")) == 0
}

test "the desk flags a contradiction on the thing that it's about" {
  tab = open_tab("/?panel=2.4.3")
  expect tab.texts(css("[data-card=iwao] .problem b")) == ["Appears after the end."]
  expect tab.count(css(".problem")) == 1
}
