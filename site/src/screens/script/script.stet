// A chapter as text, which is previewed and then taken in as one step.
import icons { Icon }
import extra/code_view { CodeField }
import widgets/dialog
import widgets/menus { Menu, MenuItem }
import widgets/toasts
import ../../continuity
import ../../rules/script/reading { Mistake }
import ../../rules/script/proposal { Outcome, Proposal, propose, take_in }
import ../../rules/script/writing { chapter_script }
import ../../script_box { Contents }
import ../../studio
import ./guide { Guide }
import ./preview { Preview }

// What this text came to when it was last previewed. It's `is_retaken` if that was in place of
// taking in a preview that had gone stale.
data Shown { text: Text, outcome: Outcome, is_retaken: Bool }

fn work_out(text: Str, is_retaken: Bool = false) -> Shown? {
  if text.is_blank() { return none }
  Shown { text, outcome: propose(studio.series, text, studio.new_id()), is_retaken }
}

// Returns false if the series has changed since the preview.
fn save(take proposal: Proposal, text: Str) -> Bool {
  studio.try_change(series => take_in(edit series, proposal), script: Text(text)) catch _ {
    return false
  }

  if studio.standing != :saved {
    toasts.show(
      "The script is in, but this browser couldn't save the series. Your text is kept in case you reload.",
      kind: :warning,
      duration: 0s,
    )
    return true
  }

  is_idle = proposal.after == proposal.before
  toasts.show(
    if is_idle { "That script changed nothing." } else { "The script is in. Undo reverses that." }
  )
  script_box.take_out(text)
  true
}

// If another tab changes the text meanwhile, this asks again.
fn fill_box(chapter: Int) -> Bool {
  loop {
    seen = copy script_box.contents
    if seen.has_typing() and not await may_replace(chapter) { return false }

    if script_box.save(Contents { text: chapter_script(studio.series, chapter) }, over: seen.text) {
      return true
    }
  }
}

fn may_replace(chapter: Int) -> Bool {
  await dialog.confirm(
    "Replace your text with chapter {chapter}?",
    detail: "What you've typed hasn't been taken in, and Undo won't bring it back.",
    accept: "Replace",
    is_destructive: true,
  )
}

pub view Script() {
  var text = script_box.contents.text
  var shown = work_out(script_box.contents.text)
  live is_current = @shown?.text == @text
  live mistakes: List<Mistake> = if @shown?.outcome is some(:faulty(found)) { found } else { [] }

  live is_ready = @is_current and @shown?.outcome is some(:ready(_))
  live is_overtaken = @shown?.outcome is some(:ready(it)) and it.before != studio.series

  live chapters = Set.of(continuity.reading_route.map(at => continuity.story[at].place.chapter))

  action fill(chapter: Int) {
    skip if running

    if await fill_box(chapter) { @shown = work_out(script_box.contents.text) }
  }

  fn accept() {
    some(:ready(proposal)) = copy @shown?.outcome else return
    @shown = if save(proposal, @text) { none } else { work_out(@text, is_retaken: true) }
  }

  task follow_box {
    restart on script_box.contents

    @text = script_box.contents.text
    if @text.is_blank() { @shown = none }
  }

  <main class="screen">
    <header>
      <hgroup>
        <h1>"Script"</h1>
        <p>"Type or paste a chapter. The series doesn't change until you take it in."</p>
      </hgroup>
      if not @chapters.is_empty() {
        <Menu>
          view label() { "Fill with a chapter" <Icon name={icons.chevron_down}/> }
          for chapter in @chapters {
            <MenuItem on.click={fill(chapter)}>"Chapter {chapter}"</MenuItem>
          }
        </Menu>
      }
    </header>
    <div class="halves">
      <div class="stack writing">
        <CodeField
          aria-label="Your script"
          placeholder="Scene: The road north"
          value={edit @text}
          marks={if @is_current { marks(@text, @mistakes) } else { [] }}
          on.input={_ = script_box.save(Contents { text: @text, is_typed: true })}
        />
        <div class="row">
          <button disabled={@text.is_blank()} on.click={@shown = work_out(@text)}>"Preview"</button>
          // A double click counts once, or its second half would take in a fresh preview unseen.
          <button
            class="primary"
            disabled={not @is_ready}
            on.click={if event.click_count < 2 { accept() }}
          >
            "Take it in"
          </button>
        </div>
      </div>
      <div class="stack outcome" class.stale={not @is_current or @is_overtaken}>
        if @shown is not none and not @is_current {
          <p class="alert notice" role="status">"The text has changed since this preview."</p>
        } else if @is_overtaken {
          <p class="alert notice" role="status">"The series has changed since this preview."</p>
        } else if @shown?.is_retaken == true {
          <p class="alert warning notice" role="alert">
            "The series had changed, so nothing was taken in. This is a fresh preview."
          </p>
        }
        match @shown?.outcome {
          some(:ready(proposal)) => <Preview proposal={proposal}/>
          some(:faulty(found)) => <Mistakes mistakes={found}/>
          none => <p class="empty">"Press Preview to see what your script would do."</p>
        }
      </div>
      <div><Guide/></div>
    </div>
  </main>
}

fn marks(text: Str, mistakes: [Mistake]) -> List<code_view.Mark> {
  lines = text.lines()
  mistakes.map(it => code_view.Mark { line: it.line, start: 0, end: lines[it.line - 1].size })
}

view Mistakes(mistakes: [Mistake]) {
  <section class="mistakes" role="alert">
    <h2>"{mistakes.size.with_noun("mistake", "mistakes")} to put right first"</h2>
    <ul>
      for index, mistake in mistakes key index {
        <li><b>"Line {mistake.line}:"</b>" {mistake.text}"</li>
      }
    </ul>
  </section>
}
