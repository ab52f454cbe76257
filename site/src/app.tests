import test_tabs { css, open_blank_tab }

with test_tabs

test "no screen is wider than a phone or a tablet" {
  set_time_limit(2m)
  screens = ["desk", "story", "pages", "script", "cast", "cast&thing=ren", "contradictions"]
  tab = open_blank_tab()
  for width in [360, 820] {
    tab.resize(width, 800)
    for screen in screens {
      tab.visit("/?screen={screen}")
      expect not tab.overflows_horizontally(css("html"))
    }
  }
}

test "clicking and typing at random never breaks the page" {
  set_time_limit(4m)
  tab = open_blank_tab()
  for screen in address.Screen.all {
    tab.visit("/?screen={screen.name}")
    tab.run_random_steps(30)
    expect tab.count(css(".unreadable")) == 0
  }
}
