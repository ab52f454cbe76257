import test_tabs { css, open_tab }
import ../steps { read_card }

with test_tabs

test "art that's recorded as wrong is flagged, and stops being a reference" {
  tab = open_tab("/?panel=1.4.1")
  tab.click("How Moon lantern was inked")
  expect tab.is_disabled("Match the story")
  tab.type("Held by", "Ren")
  tab.click("Save")
  expect tab.has_text(
    css(".problem"),
    "The art has “Held by Ren”, but the story calls for “Held by Master Iwao”.",
  )
  tab.visit("/?panel=1.4.2")
  expect tab.count(css("[data-card=lantern] .references .place")) == 0
}

test "art that's been put right becomes a reference" {
  tab = open_tab("/?panel=1.4.3")
  tab.click("How Ren was inked")
  expect tab.value("Left sleeve") == "torn"
  tab.click("Match the story")
  tab.click("Save")
  tab.visit("/?panel=1.4.2")
  expect read_card(tab, "ren", ".references .place").first() == "1.4.3"
}

test "the story that the art should match includes the panel's own changes" {
  tab = open_tab("/?panel=1.2.3")
  tab.click("How Ren was inked")
  tab.type("Cheek", "bandaged")
  tab.click("Match the story")
  expect [tab.value("Left sleeve"), tab.value("Cheek")] == ["torn", "cut"]
}

test "a deleted holder stays in the art's record until it's changed" {
  set_time_limit(2m)
  tab = open_tab("/?screen=cast&thing=heron")
  tab.click("Edit")
  tab.click("Delete character")
  tab.visit("/?panel=1.2.2")
  tab.click("How Gray sword was inked")
  tab.click("Save")
  expect tab.has_text(
    css(".problem"),
    "The art has “Held by The Heron (deleted)”, but the story calls for “Held by nobody”.",
  )
  tab.click("How Gray sword was inked")
  tab.click("Change the holder")
  expect tab.value("Held by") == ""
  tab.click("Save")
  expect tab.count(css(".problem")) == 0
}

test "a form that another tab has overtaken doesn't pass wrong art off as right" {
  (first, second) = (open_tab("/?panel=1.1.3"), open_tab("/?panel=1.1.3"))
  first.click("How Ren was inked")
  second.click("How Ren was inked")
  second.type("Left sleeve", "torn")
  second.click("Save")
  first.click("Save")
  expect second.texts(css(".problem b")) == ["Inked differently from the story."]
}
