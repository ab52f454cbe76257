// What Undo and Redo of a script do to the box.
import random
import test_tabs { BrowserTab, open_tab }
import ../../steps {
  download_as, go_to, open_file, press_star, rename, rename_in_other_tab, saved_series,
  script_field, shown_title, stars_in,
}
import ./script { open_previewing }

with test_tabs

const road = "Scene: The road north\n3.1.1 Ren walks.\nWith: Ren"

fn state(tab: BrowserTab) -> (Int, Text) {
  tab.click("Script")
  (saved_series(tab).story().size, tab.value(script_field))
}

fn open_having_taken_in() -> BrowserTab {
  tab = open_previewing(road)
  tab.click("Take it in")
  expect state(tab) == (25, "")
  tab
}

test "Undo puts a script back in the box as typed text, from any screen, and Redo takes it out" {
  set_time_limit(2m)
  tab = open_having_taken_in()
  for label in ["Desk", "Undo"] { tab.click(label) }
  expect state(tab) == (24, road)
  tab.click("Redo")
  expect state(tab) == (25, "")

  tab.click("Undo")
  go_to(tab, "1.4.2")
  tab.click("Left sleeve intact")
  tab.reload()
  expect state(tab) == (24, road)
  for label in ["Fill with a chapter", "Chapter 1"] { tab.click(label) }
  expect tab.is_visible("Replace your text with chapter 1?")
}

test "neither Undo nor Redo touches text that has been typed since the script went in" {
  set_time_limit(2m)
  tab = open_having_taken_in()
  tab.type(script_field, "Scene: Later")
  tab.click("Undo")
  expect state(tab) == (24, "Scene: Later")
  tab.click("Redo")
  expect state(tab) == (25, "Scene: Later")
}

type Step = take_in | type_in | clear | fill | other_edit | undo | redo

const odds: List<Step> = [
  :take_in, :take_in, :type_in, :clear, :clear, :fill, :other_edit, :undo, :undo, :undo, :redo,
  :redo,
]

test "through any edits, Undos and Redos, the box gets each undone script and loses no typing" {
  set_time_limit(6m)
  tab = open_tab("/?screen=script")
  var dice = random.new(each(1, 2))

  // Each step that can be undone or redone, with its script if it took one in.
  var done = List<Text?>(), undone = List<Text?>()
  var text = "", is_typed = false, times_put_back = 0
  for number in 1..=50 {
    match odds[dice.below(odds.size)] {
      :take_in => {
        script = " scene:  道 {number}\n\n3.1.{number} "
        tab.type(script_field, script)
        done.push(tab.value(script_field))
        for label in ["Preview", "Take it in"] { tab.click(label) }
        (undone, text, is_typed) = ([], "", false)
      }
      :type_in => {
        (text, is_typed) = ("Scene: {number}", true)
        tab.type(script_field, text)
      }
      :clear => {
        (text, is_typed) = ("", false)
        tab.type(script_field, text)
      }
      :fill => {
        for label in ["Fill with a chapter", "Chapter 1"] { tab.click(label) }
        if is_typed { tab.click("Replace") }
        (text, is_typed) = (tab.value(script_field), false)
      }
      :other_edit => {
        rename(tab, "{number}")
        done.push(none)
        undone = []
      }
      :undo => if done.pop() is some(step) {
        tab.click("Undo")
        if step is some(script) and not is_typed {
          (text, is_typed) = (script, true)
          times_put_back += 1
        }

        undone.push(step)
      }
      :redo => if undone.pop() is some(step) {
        tab.click("Redo")
        if step == text { (text, is_typed) = ("", false) }
        done.push(step)
      }
    }

    expect tab.value(script_field) == text
    expect saved_series(tab).story().size == 24 + done.count(step => step is not none)
  }

  expect times_put_back > 0
}

test "Redo leaves the text in the box if there's no room to save the series" {
  set_time_limit(2m)
  tab = open_having_taken_in()
  tab.click("Undo")
  tab.set_storage_full(true)
  tab.click("Redo")
  expect tab.value(script_field) == road
  tab.reload()
  expect state(tab) == (24, road)
}

test "a tab that was frozen doesn't put a script over another's typing, or if its Undo is refused" {
  set_time_limit(2m)
  tab = open_having_taken_in()
  if each(true, false) {
    tab.store(:unsent, "script", `{"text":"Scene: Theirs","is_typed":true}`, is_heard: false)
    tab.click("Undo")
    expect state(tab) == (24, "Scene: Theirs")
  } else {
    _ = rename_in_other_tab(tab, "Volume one", is_heard: false)
    tab.click("Undo")
    expect state(tab) == (25, "")
  }
}

test "a script stays with its own step, under a star and a file that were added after it" {
  set_time_limit(2m)
  (tab, dawn) = (open_tab("/?screen=script"), "Scene: Dawn\n3.1.1 Mio wakes.")
  file = download_as(tab, "Volume two")
  tab.type(script_field, dawn)
  for label in ["Preview", "Take it in"] { tab.click(label) }
  go_to(tab, "1.2.1")
  press_star(tab, "Ren")
  open_file(tab, file)
  tab.click("Script")
  for (button, title, panels, stars, text) in [
    ("Undo", "The Moon Lantern", 25, "1.2.1 ren", ""),
    ("Undo", "The Moon Lantern", 25, "", ""),
    ("Undo", "The Moon Lantern", 24, "", dawn),
    ("Redo", "The Moon Lantern", 25, "", ""),
    ("Redo", "The Moon Lantern", 25, "1.2.1 ren", ""),
    ("Redo", "Volume two", 24, "", ""),
  ] {
    tab.click(button)
    expect shown_title(tab) == title and stars_in(saved_series(tab)).join(" ") == stars
    expect state(tab) == (panels, Text(text))
  }
}
