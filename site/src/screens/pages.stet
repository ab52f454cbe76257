// The panels in reading order, laid out on their pages.
import ../continuity
import ../parts/frame { Thumbnail }

pub view Pages() {
  live inked = continuity.story.count(panel => panel.is_inked())

  <main class="screen">
    <header>
      <hgroup>
        <h1>"Pages"</h1>
        <p>
          "{@inked} of {continuity.story.size.with_noun("panel", "panels")} inked. "
          "The rest are in blue pencil. Each page reads from right to left."
        </p>
      </hgroup>
    </header>
    if continuity.story.is_empty() {
      <p class="empty">"There are no panels yet. The desk shows how to begin."</p>
    }
    for chapter, pages in by_chapter_and_page() {
      <section aria-label="Chapter {chapter}">
        <h2 class="rubric">"Chapter {chapter}"</h2>
        <ol class="sheets">
          for number, panels in pages { <Sheet number={number} panels={panels}/> }
        </ol>
      </section>
    }
  </main>
}

fn by_chapter_and_page() -> Map<Int, Map<Int, List<Size>>> {
  var chapters = Map<Int, Map<Int, List<Size>>>()
  for at in continuity.reading_route {
    place = continuity.story[at].place
    chapters.get_or_insert(place.chapter, Map()).get_or_insert(place.page, []).push(at)
  }

  chapters
}

view Sheet(number: Int, panels: [Size]) {
  <li class="sheet">
    <div class="panels">
      for at in panels { <Thumbnail at={at}/> }
    </div>
    <small>"Page {number}"</small>
  </li>
}
