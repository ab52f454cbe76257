import json
import random
import test_tabs { BrowserTab, css, open_tab, wait }
import ../script_box { Contents }
import ../steps {
  download_as, downloaded, go_to, open_file, press_star, rename, rename_in_other_tab, saved_series,
  script_field, series_in, shown_title, stars_in, unsaved_warnings,
}

with test_tabs

const download = "Download this tab's series"
const go_on = "Go on from the saved series"

test "a tab warns for as long as there's no room, and then its next edit saves everything" {
  set_time_limit(2m)
  tab = open_tab("/")
  tab.set_storage_full(true)
  for (panel, name) in [("1.2.1", "Ren"), ("1.2.2", "The Heron")] {
    go_to(tab, panel)
    press_star(tab, name)
    expect unsaved_warnings(tab).contains("edits aren't saved")
    expect tab.count(css("[role=alert] button")) == 0
  }

  tab.set_storage_full(false)
  go_to(tab, "1.2.3")
  press_star(tab, "Ren")
  expect unsaved_warnings(tab) == ""
  tab.reload()
  expect stars_in(saved_series(tab)) == ["1.2.1 ren", "1.2.2 heron", "1.2.3 ren"]
}

// The first has a star that there was no room for, and the second has saved since.
fn open_overtaken() -> (BrowserTab, BrowserTab) {
  (first, second) = (open_tab("/"), open_tab("/?panel=1.2.2"))
  first.set_storage_full(true)
  go_to(first, "1.2.1")
  press_star(first, "Ren")
  first.set_storage_full(false)
  second.click("Back to pencil")
  (first, second)
}

test "a tab that another has overtaken says so, and can download its edits or drop them" {
  set_time_limit(2m)
  (first, second) = open_overtaken()
  saved = saved_series(second)
  go_to(first, "1.3.2")
  press_star(first, "Ren")
  expect unsaved_warnings(first).contains("edits aren't saved, and another tab has saved")
  file = downloaded(first, () => first.click(download))
  expect stars_in(series_in(file)) == ["1.2.1 ren", "1.3.2 ren"]
  expect second.is_visible("Mark as inked") and unsaved_warnings(second) == ""

  first.click(go_on)
  go_to(first, "1.2.2")
  expect first.is_visible("Mark as inked") and unsaved_warnings(first) == ""
  expect saved_series(first) == saved and first.is_disabled("Undo")
  go_to(first, "1.3.2")
  press_star(first, "Ren")
  first.reload()
  expect stars_in(saved_series(first)) == ["1.3.2 ren"] and second.is_visible("Mark as inked")
}

// The two things that the page saves. A series is known here by its title.
type Work = series | script

fn shown(tab: BrowserTab, work: Work) -> Text {
  match work {
    :series => shown_title(tab)
    :script => tab.value(script_field)
  }
}

fn saved(tab: BrowserTab, work: Work) -> Text {
  match work {
    :series => saved_series(tab).title
    :script => json.decode<Contents>(tab.stored(:unsent, "script") else return "").text
  }
}

fn write(tab: BrowserTab, work: Work, text: Str) {
  if work == :script { tab.type(script_field, text) } else { rename(tab, text) }
}

type Step = write | write_with_no_room | go_on | reload

const odds: List<Step> = [
  :write, :write, :write_with_no_room, :write_with_no_room, :go_on, :go_on, :reload,
]

// A tab with edits of its own that aren't saved. It's overtaken once the other has saved.
data Behind { text: Text, is_overtaken: Bool = false }

// It's a few long walks, since opening two tabs takes longer than many steps do.
test "whatever two tabs do, each shows what's saved or warns, and neither saves over the other" {
  set_time_limit(6m)
  work = each(Work.series, Work.script)
  address = if work == :script { "/?screen=script" } else { "/?screen=contradictions" }
  tabs = [open_tab(address), open_tab(address)]
  var dice = random.new(each(1, 2)), times_gone_on = 0
  var kept = saved(tabs[0], work), behind: List<Behind?> = [none, none]
  for number in 0..50 {
    (at, step) = (dice.below(2), odds[dice.below(odds.size)])
    is_overtaken = behind[at]?.is_overtaken == true
    match step {
      :write | :write_with_no_room => {
        text = "{number}"
        tabs[at].set_storage_full(step == :write_with_no_room)
        write(tabs[at], work, text)
        tabs[at].set_storage_full(false)
        if is_overtaken or step == :write_with_no_room {
          behind[at] = Behind { text, is_overtaken }
        } else {
          (kept, behind[at]) = (text, none)
          if edit behind[1 - at] is some(other) { other.is_overtaken = true }
        }
      }
      :go_on => if is_overtaken {
        tabs[at].click("Go on from the saved {work.name}")
        behind[at] = none
        times_gone_on += 1
      }
      :reload => {
        tabs[at].reload()
        behind[at] = none
      }
    }

    expect saved(tabs[0], work) == kept
    for index, tab in tabs {
      expect shown(tab, work) == (behind[index]?.text else kept)
      expect tab.count(css(".unsaved")) == Int(behind[index] is not none)
      expect unsaved_warnings(tab).contains("another tab") == (behind[index]?.is_overtaken == true)
    }
  }

  expect times_gone_on > 0
}

test "going on from the saved series needs no room, and works in a tab that was frozen" {
  set_time_limit(2m)
  tab = open_tab("/?panel=1.4.2")
  tab.click("Robe clean")
  tab.set_storage_full(true)
  tab.click("Mark as inked")
  renamed = rename_in_other_tab(tab, "Volume one", is_heard: false)
  press_star(tab, "Ren")
  tab.click(go_on)
  expect tab.is_visible("Volume one") and unsaved_warnings(tab) == "" and tab.is_disabled("Undo")
  expect tab.stored(:unsent, "series") == renamed
}

test "the warning goes if the edit that wasn't saved is undone" {
  tab = open_tab("/?panel=1.4.2")
  tab.set_storage_full(true)
  tab.click("Robe clean")
  expect unsaved_warnings(tab) != ""
  tab.click("Undo")
  expect unsaved_warnings(tab) == ""
}

test "a script that there was no room for is warned of on every screen, and saved by any edit" {
  set_time_limit(2m)
  tab = open_tab("/?screen=script")
  tab.set_storage_full(true)
  tab.type(script_field, "Scene: Mine")
  tab.click("Desk")
  expect unsaved_warnings(tab).contains("couldn't store the script")
  tab.set_storage_full(false)
  tab.click("Robe clean")
  expect unsaved_warnings(tab) == "" and saved(tab, :script) == "Scene: Mine"
}

test "a script that another tab has overtaken can be downloaded" {
  tab = open_tab("/?screen=script")
  tab.set_storage_full(true)
  tab.type(script_field, "Scene: 道")
  tab.store(:unsent, "script", `{"text":"Scene: Theirs","is_typed":true}`)
  expect downloaded(tab, () => tab.click("Download this tab's script")) == "Scene: 道"
}

test "an overtaken tab that takes back its edit follows the other, and can't undo that" {
  set_time_limit(2m)
  tab = open_tab("/?panel=1.4.2")
  tab.click("Robe clean")
  tab.set_storage_full(true)
  tab.click("Left sleeve intact")
  tab.set_storage_full(false)
  renamed = rename_in_other_tab(tab, "Volume one", is_heard: true)
  tab.click(each("Left sleeve intact", "Undo"))
  expect tab.is_visible("Volume one") and unsaved_warnings(tab) == ""
  expect tab.is_disabled("Undo") and tab.is_disabled("Redo")
  expect tab.stored(:unsent, "series") == renamed
}

test "the warning stays in sight down a long screen, and leaves the bar clear" {
  set_time_limit(2m)
  tab = open_overtaken().0
  tab.resize(each(390, 1280), 600)
  tab.click("Pages")
  tab.scroll_by(css("h1"), 0.0, 400.0)
  wait(1s)
  bar = tab.bounding_box(css(".shell > header"))
  expect tab.bounding_box(css("h1")).y < 0.0
  expect tab.bounding_box(css(".unsaved")).y == bar.y + bar.height
}

test "a file that there's no room for is warned of until Undo, and Redo saves it once there's room" {
  set_time_limit(2m)
  tab = open_tab("/")
  file = download_as(tab, "Volume two")
  tab.set_storage_full(true)
  open_file(tab, file)
  expect shown_title(tab) == "Volume two" and unsaved_warnings(tab).contains("edits aren't saved")
  tab.click("Undo")
  expect shown_title(tab) == "The Moon Lantern" and unsaved_warnings(tab) == ""
  tab.set_storage_full(false)
  tab.click("Redo")
  expect shown_title(tab) == "Volume two" and unsaved_warnings(tab) == ""
  tab.reload()
  expect shown_title(tab) == "Volume two"
}

test "a file opens in an overtaken tab, which still warns, and isn't saved over the other's work" {
  set_time_limit(2m)
  file = download_as(open_tab("/", browser: "studio"), "Volume two")
  (first, second) = open_overtaken()
  theirs = second.stored(:unsent, "series")
  open_file(first, file)
  expect shown_title(first) == "Volume two"
  expect unsaved_warnings(first).contains("another tab has saved")
  expect shown_title(second) == "The Moon Lantern" and second.is_visible("Mark as inked")
  expect theirs is not none and second.stored(:unsent, "series") == theirs

  first.click(go_on)
  go_to(first, "1.2.2")
  expect shown_title(first) == "The Moon Lantern" and first.is_visible("Mark as inked")
  expect unsaved_warnings(first) == ""
}
