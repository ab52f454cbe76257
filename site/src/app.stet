// When We Last Saw It, a continuity browser for manga studios.
import site
import widgets/dialog
import widgets/toasts
import widgets/tooltips
import ./address
import ./commands
import ./forms/open_form { OpenForm }
import ./opening { Opening }
import ./parts/top_bar { TopBar }
import ./parts/unreadable { Unreadable }
import ./parts/unsaved { Unsaved }
import ./scans
import ./screens/cast { Cast }
import ./screens/contradictions { Contradictions }
import ./screens/desk/desk { Desk }
import ./screens/pages { Pages }
import ./screens/script/script { Script }
import ./screens/story { Story }
import ./screens/thing_sheet { ThingSheet }
import ./script_box
import ./studio
import ./undoing
import ./unreadable_texts

const config = site.Config { base: "./" }

// A series that can't be read is only discarded once that's been confirmed. Nothing else writes to
// storage, but for the scans, the script's box, and the slot, which sets such a text aside before
// it saves.
claim before unreadable_texts.discard(_) { dialog.confirm returned true }

claim never uses Storage.set except [
  unreadable_texts.discard,
  studio.save,
  studio.drop_edits,
  scans.store,
  script_box.save,
  script_box.put_back,
  script_box.save_again,
  script_box.drop_edits,
]

// Undo, Redo and a file that's opening are the only ways round the checks of `studio.try_change`.
claim never uses studio.replace_if_unchanged except [undoing.cross, opening.replace_seen]
claim never uses studio.catch_up except [opening.replace_seen]

// No scan that's stored is ever written over or removed, so Undo finds each one as it was. Only
// `scans.store` writes a file, and its own claim is that it has just found the id free.
claim never uses Storage.set_file except [scans.store]

view Page() {
  <div class="shell" on.keydown={commands.press(event)}>
    <TopBar/>
    <Unsaved/>
    if not unreadable_texts.all.is_empty() { <Unreadable/> }
    match address.screen {
      :desk => <Desk/>
      :story => <Story/>
      :pages => <Pages/>
      :script => <Script/>
      :cast => if studio.series.thing(address.thing else "") is some(thing) {
        <ThingSheet thing={thing}/>
      } else {
        <Cast/>
      }
      :contradictions => <Contradictions/>
    }
    <OpenForm/>
    <Opening/>
    <commands.Search/>
    <dialog.ConfirmDialog/>
    <tooltips.Tooltips/>
    <toasts.ToastList/>
  </div>
}
