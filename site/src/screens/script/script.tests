import test_tabs { BrowserTab, css, open_tab }
import ../../rules/script/cases
import ../../steps { script_field }

with test_tabs

pub fn open_previewing(text: Str) -> BrowserTab {
  tab = open_tab("/?screen=script")
  tab.type(script_field, text)
  tab.click("Preview")
  tab
}

test "mistakes are listed by line, and a reload keeps the text and leaves the series alone" {
  tab = open_previewing(cases.five_mistakes)
  lines: List<Text> = ["Line 3:", "Line 4:", "Line 5:", "Line 7:", "Line 8:"]
  expect tab.texts(css(".mistakes b")) == lines
  expect tab.texts(css(".mistakes li"))[0] == "Line 3: Nothing under Cast is called “Moi”."
  expect tab.is_disabled("Take it in")
  tab.reload()
  expect tab.value(script_field) == cases.five_mistakes and tab.texts(css(".mistakes b")) == lines
  expect tab.stored(:unsent, "series") is none
}

test "the text outlasts a visit to Cast, and is then read afresh" {
  tab = open_previewing(cases.five_mistakes)
  for label in ["Cast", "New character"] { tab.click(label) }
  tab.type("Name", "Moi")
  for label in ["Save", "Script"] { tab.click(label) }
  expect tab.value(script_field) == cases.five_mistakes
  expect tab.texts(css(".mistakes b")) == ["Line 4:", "Line 5:", "Line 7:", "Line 8:"]
}

test "every tab has the same text, even if it was only changed by Enter or Tab" {
  (first, second) = (open_tab("/?screen=script"), open_tab("/?screen=script"))
  first.type(script_field, "  Scene: A")
  expect second.value(script_field) == "  Scene: A"
  second.press_in(script_field, each("enter", "tab"))
  expect first.value(script_field) != "  Scene: A"
    and first.value(script_field) == second.value(script_field)
}

test "each faulty line is marked whole, however many mistakes it has" {
  text = "Scene: 道\n\n3.1.1\nWith: ミオ, Rne\nSays: Hm.\n3.1.1"
  expect open_previewing(text).texts(css(".mistakes b")) == ["Line 4:", "Line 4:", "Line 6:"]
  expect marks(text, [Mistake { line: 4, text: "" }])
    == [code_view.Mark { line: 4, start: 0, end: "With: ミオ, Rne".size }]
}
