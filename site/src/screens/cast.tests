import test_tabs { css, open_tab }

with test_tabs

test "the cast is listed by kind, with how often each appears" {
  tab = open_tab("/?screen=cast")
  expect tab.texts(css("[aria-label=Characters] strong"))
    == ["Ren", "Mio", "Master Iwao", "The Heron"]
  expect tab.texts(css("[aria-label=Props] small")) == ["12 panels", "4 panels"]
}

test "a portrait has the marks that the story ends with" {
  tab = open_tab("/?screen=cast")
  ren = "[aria-label=Characters] li:first-child"
  expect tab.count(css("{ren} .mark")) == 2
  expect tab.count(css("{ren} [data-mark=patch], {ren} [data-mark=bandage]")) == 2
}
