// A panel in its border, and a link that centers it.
import icons { Icon }
import ../address
import ../art/sketch { Sketch }
import ../continuity
import ../studio
import ./scan_image { ScanImage }

// A flashback has a black surround, as it does in print.
pub view Frame(at: Size) {
  panel = continuity.story.get(at) else return

  <span class="frame" class.flashback={continuity.flashbacks.has(at)}>
    if panel.picture is some(id) {
      <ScanImage id={id}><Rough at={at}/></ScanImage>
    } else {
      <Rough at={at}/>
    }
    if continuity.flagged.has(at) {
      <span class="flag"><Icon name={icons.triangle_alert}/></span>
    }
  </span>
}

view Rough(at: Size) {
  panel = continuity.story.get(at) else return

  <Sketch story={continuity.story} at={at} things={studio.series.things}/>
  if not panel.dialogue.is_empty() { <span class="balloon">{panel.dialogue}</span> }
}

// `is_favorite` is for a list that's about one thing, whose drawing here has a star.
pub view Thumbnail(at: Size, is_favorite: Bool = false) {
  panel = continuity.story.get(at) else return
  praise = if is_favorite { ", a favorite" } else { "" }
  warning = if continuity.flagged.has(at) { ", which has a contradiction" } else { "" }

  <a
    class="thumbnail"
    href={address.of_panel(panel.id)}
    aria-label="Panel {panel.place.short()}{praise}{warning}"
    data-tip={if not panel.caption.is_empty() { panel.caption }}
  >
    <Frame at={at}/>
    if is_favorite { <span class="star"><Icon name={icons.star}/></span> }
    <span class="place">{panel.place.short()}</span>
  </a>
}

// A panel's place, as a link in a sentence.
pub view PanelLink(at: Size) {
  panel = continuity.story.get(at) else return

  <a href={address.of_panel(panel.id)} data-tip={if not panel.caption.is_empty() { panel.caption }}>
    {panel.place.short()}
  </a>
}
