import test_tabs { BrowserTab, css, open_tab }

with test_tabs

fn places(tab: BrowserTab, scene: Str) -> List<Text> {
  tab.texts(css("[data-scene={scene}] .place"))
}

test "each scene lists its panels, and what happens in them" {
  tab = open_tab("/?screen=story")
  expect tab.texts(css(".scene h2"))[..3] == ["Two strays", "The last lesson", "The fire"]
  expect tab.texts(css("[data-scene=fire] .card-body small"))
    == ["Workshop: Screens burned", "Mio: Right arm burned", "Master Iwao: Robe sooty · Dies"]
  expect tab.texts(css("[data-scene=lesson] .card-body small")) == ["Moon lantern: To Ren"]
}

test "moving a scene before the damage flags the art that shows it" {
  tab = open_tab("/?screen=story")
  tab.click("Move “Needle and thread” earlier")
  expect tab.texts(css("[data-scene=mending] a:has(.flag) .place")) == ["2.1.1"]
  tab.click("Undo")
  expect tab.texts(css("a:has(.flag) .place")) == ["1.4.3", "2.3.3", "2.4.3"]
}

test "a panel that's dragged to another scene takes the look of that moment" {
  set_time_limit(2m)
  tab = open_tab("/?screen=story")
  tab.drag(
    css("[data-scene=lesson] .cards > li:nth-child(2)"),
    css("[data-scene=fire] .cards > li:nth-child(3)"),
  )
  expect places(tab, "lesson") == ["1.4.1", "1.4.3"]
  expect places(tab, "fire").has("1.4.2")
  tab.visit("/?panel=1.4.2")
  expect tab.is_visible("Screens burned") and tab.is_visible("Held by Ren")
}

test "a scene needs a title, and joins the end of the story" {
  tab = open_tab("/?screen=story")
  tab.click("New scene")
  tab.type("Title", " ")
  tab.click("Save")
  expect tab.is_visible("Give the scene a title.")
  tab.type("Title", "Epilogue")
  tab.click("Save")
  expect tab.texts(css(".scene h2")).last() == "Epilogue"
  expect tab.is_disabled("Move “Epilogue” later")
}

test "a scene can be renamed, and deleting it can be undone" {
  tab = open_tab("/?screen=story")
  tab.click("Edit “The fire”")
  tab.type("Title", "Smoke")
  tab.click("Save")
  expect places(tab, "fire") == ["2.2.1", "2.2.2", "2.2.3"]
  tab.click("Edit “Smoke”")
  tab.click("Delete scene")
  expect tab.count(css(".place")) == 21
  tab.click("Undo")
  expect tab.count(css(".place")) == 24
}

test "the keys move a panel within its scene" {
  tab = open_tab("/?screen=story")
  tab.press_in(css("[data-scene=lesson] .cards > li:nth-child(3) > button"), "space")
  tab.press("left")
  tab.press("space")
  expect places(tab, "lesson") == ["1.4.1", "1.4.3", "1.4.2"]
}

test "a scene that another tab has deleted isn't brought back by saving its form" {
  set_time_limit(2m)
  (first, second) = (open_tab("/?screen=story"), open_tab("/?screen=story"))
  first.click("Edit “The fire”")
  second.click("Edit “The fire”")
  second.click("Delete scene")
  first.click("Save")
  expect second.count(css("[data-scene=fire]")) == 0
  expect first.is_visible("That couldn't be saved, since something that it needs has been deleted.")
}
