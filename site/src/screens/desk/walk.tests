// Steps through every panel of the sample, and reads the whole desk back at each.
import test_tabs { BrowserTab, css, open_tab }
import ../../rules/checklist { items }
import ../../rules/contradictions { problems }
import ../../rules/looks { look_at, out_of_shot }
import ../../rules/order { Order }
import ../../rules/references { references }
import ../../rules/series { Panel, Series, Thing }
import ../../sample/sample
import ../../wording

with test_tabs

fn places(story: [Panel], positions: [Size]) -> List<Text> {
  positions.map(at => story[at].place.short())
}

fn check_card(tab: BrowserTab, tale: Series, at: Size, thing: Thing) {
  (story, card) = (tale.story(), "[data-card={thing.id}]")
  lines = items(story, at, thing).map(item => wording.fact(tale, thing, item.fact))
  expect tab.texts(css("{card} .fact")) == lines.map(((subject, value)) => "{subject} {value}")
  expect tab.texts(css("{card} .problem b"))
    == problems(story, at, thing).map(it => "{wording.headline(it)}.")

  found = references(story, at, thing)
  expect tab.texts(css("{card} .references .place")) == places(story, found[..min(found.size, 4)])

  unseen = out_of_shot(story, at, tale.things, thing.id).map(it => it.name).join(", ")
  expect tab.texts(css("{card} .carried")).join("")
    == if unseen.is_empty() { "" } else { "Also has, out of shot: {unseen}" }

  // In the sample, every state but a detail's first has a mark.
  look = look_at(story, at, thing)
  expect tab.count(css("{card} .portrait .mark"))
    == List<Size>
      .filled_by(look.states.size, index => index)
      .count(index => look.states[index] != thing.details[index].start())
}

fn check_links(tab: BrowserTab, story: [Panel], by: Order, at: Size, cast: [Thing]) {
  before = cast.filter_map(it => order.previous_appearance(story, by, at, it.id))
  after = cast.filter_map(it => order.next_appearance(story, by, at, it.id))
  expect tab.texts(css(".before .place")) == places(story, before)
  expect tab.texts(css(".after .place")) == places(story, after)
}

// The rules' answers are proved, so this checks that they reach the screen. It steps from panel to
// panel with no reload, since a card that stays on the desk could keep the last panel's answers.
test "at every step through the sample, the desk shows what the rules give" {
  set_time_limit(4m)
  tale = sample.series()
  story = tale.story()
  for by in Order.all {
    steps = order.route(story, by)
    tab = open_tab("/?panel={story[steps[0]].id}")
    tab.click(by.label)
    for at in steps {
      cast = tale.cast_of(story[at])
      expect tab.texts(css("h1")) == [story[at].place.long()]
      expect tab.texts(css("[data-card] h3")) == cast.map(it => it.name)
      for thing in cast { check_card(tab, tale, at, thing) }
      check_links(tab, story, by, at, cast)
      tab.press("right")
    }

    tab.close()
  }
}
