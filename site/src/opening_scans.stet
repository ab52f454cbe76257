// Brings a file's scans into this browser, where their ids may already be taken.
import ./file_format { Opened }
import ./rules/series { Id, Series }
import ./scans

// Stores the file's scans beside those of the series that it's to replace. Returns its series, with
// the ids that they have here, and how many of them weren't restored.
pub fn restore(take opened: Opened, replaced: Series) -> (Series, Int) {
  wanted = opened.series.scans()
  var shelf = await scans.shelf(replaced.scans()), ids = Map<Id, Id>()
  while await opened.next_scan() is some((id, packed)) {
    if wanted.has(id) and await scans.unpack(edit shelf, id, packed) is some(here) {
      ids[id] = here
    }
  }

  (with_scan_ids(opened.series, ids), wanted.size - ids.size)
}

fn with_scan_ids(take series: Series, ids: Map<Id, Id>) -> Series {
  for edit scene in series.scenes {
    for edit panel in scene.panels {
      if panel.picture is some(id) and ids.get(id) is some(here) { panel.picture = here }
    }
  }

  series
}
