// Tries every form that edits something against a second tab.
import test_tabs { BrowserTab, css, open_blank_tab }
import ../steps { rename_in_other_tab }

with test_tabs

// Where a form is, what to press to open it, and each of its fields with a new value. A checkbox
// has none.
data Trial { address: Text, presses: List<Text>, fields: List<(Text, Text?)> }

const trials: List<Trial> = [
  Trial {
    address: "/?screen=contradictions",
    presses: ["Series", "Rename…"],
    fields: [("Title", "New")],
  },
  Trial {
    address: "/?screen=story",
    presses: ["Edit “The fire”"],
    fields: [("When it happens", "Later"), ("Title", "New")],
  },
  Trial {
    address: "/?panel=1.3.3",
    presses: ["Edit panel"],
    fields: [("What happens", "New"), ("Page", "9"), ("Shot", "Wide")],
  },
  Trial {
    address: "/?screen=cast&thing=sword",
    presses: ["Edit"],
    fields: [("Name", "New"), ("Can be", "bent")],
  },
  Trial {
    address: "/?panel=1.3.1",
    presses: ["Change Moon lantern here"],
    fields: [("Paper", "patched"), ("To", "Mio"), ("Is destroyed here", none)],
  },
  Trial {
    address: "/?panel=1.1.3",
    presses: ["How Moon lantern was inked"],
    fields: [("Paper", "ripped"), ("Held by", "Mio")],
  },
]

fn open_in(tab: BrowserTab, trial: Trial) {
  tab.visit(trial.address)
  for label in trial.presses { tab.click(label) }
}

fn fill(tab: BrowserTab, field: (Text, Text?)) {
  if field.1 is some(value) { tab.type(field.0, value) } else { tab.click(field.0) }
}

fn saved(tab: BrowserTab) -> Text? { tab.stored(:unsent, "series") }

test "no form is saved over what another tab has saved since it opened" {
  set_time_limit(2m)
  (trial, first, second) = (trials[each(0..trials.size)], open_blank_tab(), open_blank_tab())
  for field in trial.fields {
    open_in(first, trial)
    open_in(second, trial)
    before = saved(second)
    fill(second, field)
    second.click("Save")
    after = saved(second)
    first.click("Save")
    expect after != before and saved(first) == after
    expect first.is_visible("Another tab has changed this meanwhile. Cancel, and open it again.")
  }
}

test "every form is saved beside another tab's work on something else" {
  set_time_limit(2m)
  (trial, first, second) = (trials[each(0..trials.size)], open_blank_tab(), open_blank_tab())
  open_in(first, trial)
  fill(first, trial.fields[0])
  second.visit(if trial.address.contains("panel") { trial.address } else { "/?panel=1.3.3" })
  second.click("Change Ren here")
  second.type("Left sleeve", "patched")
  second.click("Save")
  before = saved(second)
  first.click("Save")
  expect first.count(css("dialog")) == 0 and saved(first) != before
  expect second.is_visible("Left sleeve patched")
}

test "a tab that slept through another's work is refused once, and then catches up" {
  tab = open_blank_tab()
  tab.visit("/?panel=1.4.2")
  tab.click("Robe clean")
  renamed = rename_in_other_tab(tab, "Volume one", is_heard: false)
  for label in ["Series", "Rename…", "Save"] { tab.click(label) }
  expect saved(tab) == renamed
  for label in ["Cancel", "Series", "Rename…"] { tab.click(label) }
  expect tab.value("Title") == "Volume one"
}
