import test_tabs { css, open_blank_tab, open_tab }
import ./steps { go_to, read_card }

with test_tabs

test "no screen is wider than a phone or a tablet" {
  set_time_limit(2m)
  screens = ["desk", "story", "pages", "script", "cast", "cast&thing=ren", "contradictions"]
  tab = open_blank_tab()
  for width in [360, 820] {
    tab.resize(width, 800)
    for screen in screens {
      tab.visit("/?screen={screen}")
      expect not tab.overflows_horizontally(css("html"))
    }
  }
}

test "clicking and typing at random never breaks the page" {
  set_time_limit(4m)
  tab = open_blank_tab()
  for screen in address.Screen.all {
    tab.visit("/?screen={screen.name}")
    tab.run_random_steps(30)
    expect tab.count(css(".unreadable")) == 0
  }
}

test "README's example runs as shown" {
  set_time_limit(2m)
  tab = open_tab("/")
  go_to(tab, "1.4.2")
  expect tab.texts(css("h1, .badge.flashback")) == ["Chapter 1, page 4, panel 2", "Flashback"]
  expect read_card(tab, "ren", "li:first-child :is(.fact, .since, .not-yet)") == [
    "Left sleeve intact",
    "from the start",
    "Not torn yet. The reader saw that in 1.2.3, but it happens later.",
  ]
  expect read_card(tab, "ren", ".references .place") == ["2.4.1", "2.2.2", "1.1.2", "1.1.3"]
  tab.click(css("[data-card=ren] .references .thumbnail", showing: "2.4.1"))
  expect tab.texts(css("h1, .progress")) == ["Chapter 2, page 4, panel 1", "Inked"]
  tab.back()
  tab.click("Left sleeve intact")
  expect tab.is_visible("1 of 7 ticked")
  tab.click("Mark as inked")
  expect tab.texts(css("h1, .progress")) == ["Chapter 1, page 4, panel 2", "Inked"]
  go_to(tab, "2.4.2")
  expect read_card(tab, "ren", ".references .place").has("1.4.2")
}
