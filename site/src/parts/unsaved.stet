// The warnings for what this tab shows and hasn't saved. There's no way to dismiss one.
import browser
import ../saving { Standing }
import ../script_box
import ../series_file
import ../studio

pub view Unsaved() {
  if studio.standing == :saved and script_box.standing == :saved { return }

  <div class="warnings">
    <Warning
      standing={studio.standing}
      noun="series"
      on.download={series_file.download()}
      on.go_on={studio.drop_edits()}
    />
    <Warning
      standing={script_box.standing}
      noun="script"
      on.download={Files.download(File([script_box.contents.text], "Script.txt"))}
      on.go_on={script_box.drop_edits()}
    />
  </div>
}

view Warning(standing: Standing, noun: Str, on.download, on.go_on) {
  if standing == :saved { return }

  <div class="alert danger unsaved" role="alert">
    <div class="row">
      if standing == :overtaken {
        <p>
          <b>"This tab's edits aren't saved, and another tab has saved the {noun} since."</b>
          " Going on from the saved one drops these edits, so download them first to keep them."
        </p>
        <button class="small" on.click={on.download()}>"Download this tab's {noun}"</button>
        <button class="small" on.click={on.go_on()}>"Go on from the saved {noun}"</button>
      } else {
        <p>
          <b>"This tab's edits aren't saved."</b>
          " The browser couldn't store the {noun}. Once there's room, your next edit saves it all."
        </p>
      }
    </div>
  </div>
}
