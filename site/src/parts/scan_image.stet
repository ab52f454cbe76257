// A scan of a panel. The children stand in until it has loaded, or if this browser doesn't have it.
import ../rules/series { Id }
import ../scans

pub view ScanImage(id: Id, children: view()) {
  var file: File? = none

  task load {
    restart on id

    @file = none
    @file = await scans.load(id)
  }

  if @file is some(scan) {
    <img class="art" file={scan} alt="" draggable="false"/>
  } else {
    children()
  }
}
