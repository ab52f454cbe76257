// The warning for each saved series that can't be read.
import browser
import widgets/dialog
import ../studio
import ../unreadable_texts

pub view Unreadable() {
  <div>
    for index, text in unreadable_texts.all key index {
      <div class="alert warning unreadable" role="alert">
        <div class="row">
          <p>
            if studio.is_stand_in {
              "The series that's saved in this browser can't be read, so this is the sample."
            } else {
              "A series that was saved in this browser earlier can't be read."
            }
            " Its text is kept until you discard it."
          </p>
          <button class="small" on.click={Files.download(File([text], "Unreadable series.json"))}>
            "Download it"
          </button>
          <button class="small" on.click={ask_to_discard(text)}>"Discard it…"</button>
        </div>
      </div>
    }
  </div>
}

action ask_to_discard(text: Text) {
  skip if running

  is_sure = await dialog.confirm(
    "Discard the series that can't be read?",
    detail: "Undo won't bring it back. To keep it, download it first.",
    accept: "Discard",
    is_destructive: true,
  )

  if is_sure { unreadable_texts.discard(text) }
}
