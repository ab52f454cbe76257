import json
import test_tabs { BrowserTab, css, open_tab }
import ../screens/script/box { Contents }
import ../screens/script/script { field }
import ../steps { downloaded, go_to, pick, saved_series, series_in, star, stars_in }

with test_tabs

const download = "Download this tab's series"
const go_on = "Go on from the saved series"

fn warnings(tab: BrowserTab) -> Text { tab.texts(css(".unsaved")).join(" ") }

test "a tab warns for as long as there's no room, and then its next edit saves everything" {
  set_time_limit(2m)
  tab = open_tab("/")
  tab.set_storage_full(true)
  for (panel, name) in [("1.2.1", "Ren"), ("1.2.2", "The Heron")] {
    star(tab, panel, name)
    expect warnings(tab).contains("edits aren't saved")
    expect tab.count(css("[role=alert] button")) == 0
  }

  tab.set_storage_full(false)
  star(tab, "1.2.3", "Ren")
  expect warnings(tab) == ""
  tab.reload()
  expect stars_in(saved_series(tab)) == ["1.2.1 ren", "1.2.2 heron", "1.2.3 ren"]
}

// The first has a star that there was no room for, and the second has saved since.
fn open_overtaken() -> (BrowserTab, BrowserTab) {
  (first, second) = (open_tab("/"), open_tab("/?panel=1.2.2"))
  first.set_storage_full(true)
  star(first, "1.2.1", "Ren")
  first.set_storage_full(false)
  second.click("Back to pencil")
  (first, second)
}

test "a tab that another has overtaken says so, and can download its edits or drop them" {
  set_time_limit(2m)
  (first, second) = open_overtaken()
  saved = saved_series(second)
  star(first, "1.3.2", "Ren")
  expect warnings(first).contains("edits aren't saved, and another tab has saved")
  file = downloaded(first, () => first.click(download))
  expect stars_in(series_in(file)) == ["1.2.1 ren", "1.3.2 ren"]
  expect second.is_visible("Mark as inked") and warnings(second) == ""

  first.click(go_on)
  go_to(first, "1.2.2")
  expect first.is_visible("Mark as inked") and warnings(first) == ""
  expect saved_series(first) == saved and first.is_disabled("Undo")
  star(first, "1.3.2", "Ren")
  first.reload()
  expect stars_in(saved_series(first)) == ["1.3.2 ren"] and second.is_visible("Mark as inked")
}

// The two things that the page saves. A series is known here by its title.
type Work = series | script

fn shown(tab: BrowserTab, work: Work) -> Text {
  match work {
    :series => tab.texts(css("header .title")).join("")
    :script => tab.value(field)
  }
}

fn saved(tab: BrowserTab, work: Work) -> Text {
  match work {
    :series => saved_series(tab).title
    :script => json.decode<Contents>(tab.stored(:unsent, "script") else return "").text
  }
}

fn write(tab: BrowserTab, work: Work, text: Str) {
  if work == :script { return tab.paste(field, text) }
  pick(tab, "Rename…")
  tab.paste("Title", text)
  tab.click("Save")
}

type Step = write(tab: Bool) | write_with_no_room(tab: Bool) | go_on(tab: Bool) | reload(tab: Bool)
type Steps = List<Step> where it.size <= 7

// A tab with edits of its own that aren't saved. It's overtaken once the other has saved.
data Behind { text: Text, is_overtaken: Bool = false }

fn check_steps(work: Work, steps: [Step]) {
  tabs = [open_tab("/?screen=script"), open_tab("/?screen=script")]
  var kept = saved(tabs[0], work), behind: List<Behind?> = [none, none]
  for number, step in steps {
    match step {
      :write(is_second) | :write_with_no_room(is_second) => {
        at = Int(is_second)
        tabs[at].set_storage_full(step is :write_with_no_room(_))
        write(tabs[at], work, "{number}")
        tabs[at].set_storage_full(false)
        text = shown(tabs[at], work)
        expect text.contains("{number}")
        is_overtaken = behind[at]?.is_overtaken == true
        if is_overtaken or step is :write_with_no_room(_) {
          behind[at] = Behind { text, is_overtaken }
        } else {
          (kept, behind[at]) = (text, none)
          if edit behind[1 - at] is some(other) { other.is_overtaken = true }
        }
      }
      :go_on(is_second) => if behind[Int(is_second)]?.is_overtaken == true {
        tabs[Int(is_second)].click("Go on from the saved {work.name}")
        behind[Int(is_second)] = none
      }
      :reload(is_second) => {
        tabs[Int(is_second)].reload()
        behind[Int(is_second)] = none
      }
    }

    expect saved(tabs[0], work) == kept
    for at, tab in tabs {
      expect shown(tab, work) == (behind[at]?.text else kept)
      expect tab.count(css(".unsaved")) == Int(behind[at] is not none)
      expect warnings(tab).contains("another tab") == (behind[at]?.is_overtaken == true)
    }
  }
}

test "whatever two tabs do, each shows what's saved or warns, and neither saves over the other" (
  work: Work,
  steps: Steps,
) {
  set_time_limit(6m)
  check_steps(work, steps)
}

test "so it is when each in turn is overtaken" {
  set_time_limit(2m)
  check_steps(each(Work.series, Work.script), [
    :write_with_no_room(false),
    :write(true),
    :write(false),
    :write_with_no_room(true),
    :go_on(false),
    :write(false),
    :go_on(true),
    :write(true),
  ])
}
