import test_tabs { BrowserTab, css, open_tab, wait }
import ../sample/sample
import ../steps { pick, press_star, saved_series, stars_in, start_afresh, unsaved_warnings }

with test_tabs

const half = `{"title": "Half a yea`

fn open_with_saved(text: Str) -> BrowserTab {
  tab = open_tab("/?panel=1.4.2")
  tab.store(:unsent, "series", text)
  tab.reload()
  tab
}

// Downloads the text of each warning.
fn offered(tab: BrowserTab) -> List<Text> {
  before = tab.downloads().size
  for number in 1..=tab.count(css(".unreadable")) {
    tab.click(css(".unreadable:nth-child({number}) button", text: "Download it"))
    wait(1s)  // A browser drops downloads that come in a burst.
  }

  tab.downloads()[before..].map(file => file.text())
}

fn discard_first(tab: BrowserTab, answer: Str = "Discard") {
  tab.click(css(".unreadable:first-child button", text: "Discard it…"))
  tab.click(answer)
}

test "a series that can't be read is offered through edits and reloads, until it's discarded" {
  set_time_limit(2m)
  tab = open_with_saved(half)
  expect tab.has_text(css(".unreadable"), "can't be read, so this is the sample.")
  tab.click("Mark as inked")
  expect tab.count(css(".unreadable")) == 1 and not tab.has_text(css(".unreadable"), "sample")
  start_afresh(tab)
  tab.reload()
  discard_first(tab, answer: "Cancel")
  expect offered(tab) == [half]

  saved = tab.stored(:unsent, "series")
  discard_first(tab)
  expect tab.count(css(".unreadable")) == 0
  tab.reload()
  expect tab.count(css(".unreadable")) == 0 and tab.is_visible("Untitled series")
  expect tab.stored(:unsent, "series") == saved
}

test "an unreadable series that's discarded before any edit doesn't come back" {
  tab = open_with_saved(half)
  discard_first(tab)
  tab.click("Mark as inked")
  tab.reload()
  expect tab.count(css(".unreadable")) == 0 and tab.is_visible("Back to pencil")
}

test "an unreadable series stays if there's no room to set it aside, and a discard keeps the work" {
  tab = open_with_saved(half)
  tab.set_storage_full(true)
  tab.click("Mark as inked")
  expect offered(tab) == [half] and tab.stored(:unsent, "series") == half
  tab.set_storage_full(false)
  discard_first(tab)
  tab.reload()
  expect tab.count(css(".unreadable")) == 0 and tab.is_visible("Back to pencil")
}

test "a discard takes only the text that was asked about, whatever another tab saves meanwhile" {
  (first, second) = (open_with_saved(half), open_tab("/"))
  first.click("Discard it…")
  start_afresh(second)
  second.store(:unsent, "series", "[1]")
  first.click("Discard")
  expect offered(first) == ["[1]"] and offered(second) == ["[1]"]
}

test "a frozen tab whose last save failed still finds the damage" {
  tab = open_tab("/?panel=1.4.2")
  tab.set_storage_full(true)
  tab.click("Mark as inked")
  tab.store(:unsent, "series", half, is_heard: false)
  tab.click("Back to pencil")
  expect offered(tab) == [half]
}

// A tab that's frozen only finds the damage when it next saves.
type Step =
  | damage(Text)
  | damage_while_frozen(Text, is_undo: Bool)
  | edit_series
  | undo
  | start_afresh
  | reload
  | set_full(Bool)
  | discard

fn edit_series(tab: BrowserTab) {
  pick(tab, "Rename…")
  tab.type("Title", "{tab.value("Title")}!")
  tab.click("Save")
}

// `kept` has each text that has been saved and not discarded.
fn take_step(tab: BrowserTab, step: Step, edit kept: Set<Text>) {
  // Whatever does the damage isn't the page, so it's kept from writing over earlier damage.
  is_damaged = tab.stored(:unsent, "series") is some(saved) and kept.has(saved)
  match step {
    :damage(_) | :damage_while_frozen(_, _) if is_damaged => {}
    :damage(text) => {
      tab.store(:unsent, "series", text)
      kept.add(text)
    }
    :damage_while_frozen(text, is_undo) => {
      tab.store(:unsent, "series", text, is_heard: false)
      kept.add(text)
      if is_undo and not tab.is_disabled("Undo") { tab.click("Undo") } else { edit_series(tab) }
    }
    :edit_series => edit_series(tab)
    :undo => tab.press("ctrl+z")
    :start_afresh => start_afresh(tab)
    :reload => tab.reload()
    :set_full(is_full) => tab.set_storage_full(is_full)
    :discard => {
      kept.swap_remove(offered(tab).first() else return)
      discard_first(tab)
    }
  }
}

type Steps = List<Step> where it.size <= 10

test "whatever is done, just the unreadable texts that weren't discarded are offered" (
  steps: Steps,
) {
  set_time_limit(6m)
  tab = open_tab("/?screen=contradictions")
  var kept = Set<Text>()
  for step in steps {
    take_step(tab, step, edit kept)
    texts = offered(tab)
    expect texts.size == kept.size and Set.of(texts) == kept
  }
}

test "many unreadable texts are all kept, each to the byte" {
  set_time_limit(2m)
  tab = open_tab("/?screen=contradictions")
  texts = List.filled_by(12, number => "\u{feff} 月\r\n\u{0}{number}\n") + [Text("")]
  for text in texts {
    tab.store(:unsent, "series", text)
    edit_series(tab)
  }

  expect offered(tab).sorted() == texts.sorted()
}

test "a tab with unsaved edits goes on from the sample if what's saved can't be read, and keeps that" {
  set_time_limit(2m)
  tab = open_tab("/?panel=1.2.1")
  press_star(tab, "Moon lantern")
  tab.set_storage_full(true)
  press_star(tab, "Ren")
  tab.set_storage_full(false)
  tab.store(:unsent, "series", "[1]")
  expect tab.count(css(".unsaved")) == 1 and tab.count(css(".unreadable")) == 1
  tab.click("Go on from the saved series")
  expect saved_series(tab) == sample.series()
    and tab.count(css("[data-card] [aria-pressed=true]")) == 0
  press_star(tab, "Willow Bridge")
  tab.reload()
  expect stars_in(saved_series(tab)) == ["1.2.1 bridge"]
  expect unsaved_warnings(tab) == "" and offered(tab) == ["[1]"]
}
