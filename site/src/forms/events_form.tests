import test_tabs { css, open_tab }
import ../steps { count_flagged, read_card }

with test_tabs

test "a new injury shows from its panel on, and never in a flashback that's printed later" {
  set_time_limit(2m)
  tab = open_tab("/?panel=2.1.3")
  tab.click("Change Ren here")
  tab.type("Cheek", "Something new…")
  tab.click("Save")
  expect tab.is_visible("Give the new state a name.")
  tab.type("New state", " scarred ")
  tab.click("Save")
  tab.visit("/?panel=2.1.3")
  expect read_card(tab, "ren", ".fact") == ["Left sleeve patched", "Cheek scarred"]
  tab.visit("/?panel=2.3.2")
  expect read_card(tab, "ren", ".fact") == ["Left sleeve patched", "Cheek scarred"]
  tab.visit("/?panel=2.1.2")
  expect read_card(tab, "ren", ".fact") == ["Left sleeve patched", "Cheek bandaged"]
  tab.visit("/?panel=2.4.2")
  expect read_card(tab, "ren", ".fact") == ["Left sleeve intact", "Cheek unmarked"]
}

test "a new state with an old one's name is the old one, and so finds its references" {
  tab = open_tab("/?panel=2.3.2")
  tab.click("Change Gray sword here")
  tab.type("Blade", "Something new…")
  tab.type("New state", "KEEN")
  tab.click("Save")
  expect read_card(tab, "sword", ".references .place") == ["2.3.1", "1.2.3", "1.2.2"]
}

test "a change can be taken back, which leaves the others in its panel" {
  tab = open_tab("/?panel=2.3.2")
  tab.click("Change The Heron here")
  tab.type("Hat", "No change (whole)")
  tab.click("Save")
  expect tab.is_visible("Hat whole") and tab.is_visible("Blade chipped")
}

test "a handover starts from whoever has the prop, and can't go to them" {
  tab = open_tab("/?panel=2.4.3")
  tab.click("Change Moon lantern here")
  tab.click("Changes hands here")
  expect tab.value("From") == "mio"
  tab.type("To", "Mio")
  tab.click("Save")
  expect tab.is_visible("It has to go to someone else.")
  tab.type("To", "Nobody")
  tab.click("Save")
  tab.visit("/?panel=2.4.3")
  expect read_card(tab, "lantern", ".fact") == ["Paper patched", "Flame lit", "Held by nobody"]
}

test "a tick lapses when its line changes" {
  tab = open_tab("/?panel=1.4.2")
  tab.click("Robe clean")
  tab.click("Change Master Iwao here")
  tab.type("Robe", "sooty")
  tab.click("Save")
  expect not tab.is_checked("Robe sooty") and tab.is_visible("0 of 7 ticked")
}

test "a character who no longer dies can appear later" {
  tab = open_tab("/?panel=2.2.3")
  tab.click("Change Master Iwao here")
  tab.click(css("dialog [type=checkbox]"))
  tab.click("Save")
  expect count_flagged(tab) == "2"
}

test "the form closes for good if another tab deletes its panel" {
  (first, second) = (open_tab("/?panel=1.4.2"), open_tab("/?panel=1.4.2"))
  first.click("Change Ren here")
  second.click("Edit panel")
  second.click("Delete panel")
  expect first.is_visible("Another tab has deleted what that form was about.")
  second.click("Undo")
  expect first.count(css("dialog")) == 0 and first.is_visible("Left sleeve intact")
}

test "saving the form as it opens keeps the panel's changes and its handover" {
  tab = open_tab("/?panel=1.3.1")
  tab.click("Change Moon lantern here")
  tab.click("Save")
  expect tab.count(css("dialog")) == 0
  tab.visit("/?panel=1.3.1")
  expect read_card(tab, "lantern", ".fact") == ["Paper ripped", "Flame unlit", "Held by The Heron"]
}

test "a handover can be taken back" {
  tab = open_tab("/?panel=1.3.1")
  tab.click("Change Moon lantern here")
  tab.click("Changes hands here")
  tab.click("Save")
  tab.visit("/?panel=2.3.1")
  expect read_card(tab, "lantern", ".fact") == ["Paper ripped", "Flame unlit", "Held by Ren"]
}

test "a handover in a flashback starts from whoever had the prop then" {
  tab = open_tab("/?panel=2.2.2")
  tab.click("Change Moon lantern here")
  tab.click("Changes hands here")
  expect tab.value("From") == "ren"
}

test "a form that another tab has overtaken doesn't erase the injury that it recorded" {
  (first, second) = (open_tab("/?panel=2.1.3"), open_tab("/?panel=2.1.3"))
  first.click("Change Ren here")
  first.type("Cheek", "cut")
  second.click("Change Ren here")
  second.type("Left sleeve", "torn")
  second.click("Save")
  first.click("Save")
  expect read_card(second, "ren", ".fact") == ["Left sleeve torn", "Cheek bandaged"]
  expect first.is_visible("Another tab has changed this meanwhile. Cancel, and open it again.")
}

test "two tabs can't each add a state of the same name, which would never match" {
  set_time_limit(2m)
  tabs = [open_tab("/?panel=2.1.3"), open_tab("/?panel=1.4.2")]
  for tab in tabs {
    tab.click("Change Ren here")
    tab.type("Cheek", "Something new…")
    tab.type("New state", "muddy")
  }

  for tab in tabs { tab.click("Save") }
  tabs[0].click("Change Ren here")
  expect tabs[0].count(css("option", text: "muddy")) == 1
}
