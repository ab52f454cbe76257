// The buttons under the centered panel, for its scan.
import icons { Icon }
import uploads
import extra/zoomable { Zoomable }
import widgets/dialog
import ../../parts/scan_image { ScanImage }
import ../../rules/art_edits
import ../../rules/series { Panel }
import ../../scans
import ../../studio

pub view ScanButtons(panel: Panel) {
  var is_zooming = false

  <div class="buttons">
    <uploads.FileButton
      class="small ghost"
      accept="image/*"
      multiple={false}
      on.files={for file in value { scans.attach(panel.id, file) }}
    >
      <Icon name={icons.image_plus}/>
      if panel.picture is none { "Add a scan" } else { "New scan" }
    </uploads.FileButton>
    if panel.picture is some(id) {
      <button class="small ghost" on.click={@is_zooming = true}>
        <Icon name={icons.zoom_in}/>"Zoom"
      </button>
      <button class="small ghost" on.click={remove(panel.id)}>
        <Icon name={icons.x}/>"Remove"
      </button>
      if @is_zooming {
        <dialog.Dialog
          class="zoom"
          aria-label="Scan of {panel.place.short()}"
          on.close={@is_zooming = false}
        >
          <div class="light-table">
            <Zoomable label="Scan" fills={true} wheel_zooms={true}>
              <ScanImage id={id}><p>"This browser doesn't have the scan."</p></ScanImage>
            </Zoomable>
          </div>
          <button on.click={@is_zooming = false}>"Close"</button>
        </dialog.Dialog>
      }
    }
  </div>
}

fn remove(panel: Str) {
  studio.change(series => art_edits.set_scan(edit series, panel, none))
}
