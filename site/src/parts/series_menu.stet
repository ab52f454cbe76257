// What can be done with the series as a whole.
import icons { Icon }
import uploads
import widgets/menus { Menu, MenuItem }
import ../forms/open_form
import ../opening
import ../series_file
import ../studio

pub view SeriesMenu() {
  <uploads.FileButton
    class="icon ghost"
    aria-label="Open a series file"
    data-tip="Open a series file"
    accept=".json,application/json"
    multiple={false}
    on.files={for file in value { opening.open(file) }}
  >
    <Icon name={icons.folder_open}/>
  </uploads.FileButton>
  <Menu class="ghost" aria-label="Series">
    view label() {
      <span class="title">{studio.series.title}</span>
      <Icon name={icons.chevron_down}/>
    }
    <MenuItem on.click={series_file.download()}>"Download this series"</MenuItem>
    <MenuItem on.click={open_form.open(:title)}>"Rename…"</MenuItem>
    <MenuItem on.click={series_file.start_afresh()}>"Start a new series…"</MenuItem>
    <MenuItem on.click={series_file.open_sample()}>"Open the sample…"</MenuItem>
  </Menu>
}
