// A chapter as text, which is previewed and then taken in as one step.
import extra/code_view { CodeField }
import ../../rules/script/reading { Mistake }
import ../../rules/script/proposal { Outcome, propose }
import ../../studio
import ./box { Contents }
import ./preview { Preview }

// What this text came to when it was last previewed.
data Shown { text: Text, outcome: Outcome }

fn work_out(text: Str) -> Shown? {
  if text.is_blank() { return none }
  Shown { text, outcome: propose(studio.series, text, studio.new_id()) }
}

pub view Script() {
  var text = box.contents.text
  var shown = work_out(box.contents.text)
  live is_current = @shown?.text == @text
  live mistakes: List<Mistake> = if @shown?.outcome is some(:faulty(found)) { found } else { [] }

  task follow_box {
    restart on box.contents

    @text = box.contents.text
  }

  <main class="screen">
    <header>
      <hgroup>
        <h1>"Script"</h1>
        <p>"Type or paste a chapter. The series doesn't change until you take it in."</p>
      </hgroup>
    </header>
    <div class="halves">
      <div class="stack writing">
        <CodeField
          aria-label="Your script"
          placeholder="Scene: The road north"
          value={edit @text}
          marks={if @is_current { marks(@text, @mistakes) } else { [] }}
          on.input={_ = box.save(Contents { text: @text, is_typed: true })}
        />
        <div class="row">
          <button disabled={@text.is_blank()} on.click={@shown = work_out(@text)}>"Preview"</button>
        </div>
      </div>
      <div class="stack outcome" class.stale={not @is_current}>
        match @shown?.outcome {
          some(:ready(proposal)) => <Preview proposal={proposal}/>
          some(:faulty(found)) => <Mistakes mistakes={found}/>
          none => <p class="empty">"Press Preview to see what your script would do."</p>
        }
      </div>
    </div>
  </main>
}

fn marks(text: Str, mistakes: [Mistake]) -> List<code_view.Mark> {
  lines = text.lines()
  mistakes.map(it => code_view.Mark { line: it.line, start: 0, end: lines[it.line - 1].size })
}

view Mistakes(mistakes: [Mistake]) {
  <section class="mistakes" role="alert">
    <h2>"{mistakes.size.with_noun("mistake", "mistakes")} to put right first"</h2>
    <ul>
      for index, mistake in mistakes key index {
        <li><b>"Line {mistake.line}:"</b>" {mistake.text}"</li>
      }
    </ul>
  </section>
}
