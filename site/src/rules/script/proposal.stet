// A script is worked out in full on a copy of the series. That copy is what the preview describes,
// and what's then saved.
import ../edits { Refusal }
import ../series { Id, Series }
import ./keeping { keeps_art }
import ./plan { carry_out }
import ./planner { Pass, plan_script }
import ./reading { Mistake, read_script }

// `sent` has the scenes that have a `Before:` line.
pub type Proposal {
  pub readonly before: Series,
  pub readonly after: Series,
  pub readonly sent: Set<Id>,
}
  // No script deletes a panel, or changes what any art is recorded to show.
  claim keeps_art(@before, @after)

// The mistakes are in the order of their lines.
pub type Outcome = ready(Proposal) | faulty(List<Mistake>)

// The id of everything that's new begins with `stem`, which mustn't have been used before.
pub fn propose(series: Series, text: Str, stem: Str) -> Outcome {
  claim if result is :ready(proposal) { identical(proposal.before, series) }

  script = read_script(text)
  planned = plan_script(series, script, stem)
  var after = series
  carry_out(edit after, planned.plan) catch _ { panic("a plan only names what's there") }
  mistakes = script.mistakes + planned.mistakes + idle_passes(after, planned.passes)
  if not mistakes.is_empty() { return :faulty(mistakes.sorted_by(it => it.line)) }
  :ready(Proposal { before: series, after, sent: Set.of(planned.plan.moves.map(it => it.scene)) })
}

// The forms refuse a handover from someone to themselves. But deleting a character can leave one
// from nobody to nobody, and the chapter's own script still has to go in.
fn idle_passes(after: Series, passes: [Pass]) -> List<Mistake> {
  handovers = Map.of(after.story(), panel => (panel.id, panel.handovers))
  passes.filter_map(pass => {
    handover = handovers[pass.panel][pass.prop]
    if handover.from != handover.to or pass.recorded == handover { return none }
    holder = if handover.to is some(id) { after.thing(id)?.name else id } else { "nobody" }
    Mistake {
      line: pass.line,
      text: "It has to go to someone else, since it comes from {holder} here.",
    }
  })
}

pub fn take_in(edit series: Series, proposal: Proposal) {
  // It goes in whole, into just the series that it was previewed on, or not at all.
  claim succeeds == (old series == proposal.before)
  claim if succeeds { series == proposal.after } else { identical(series, old series) }

  if series != proposal.before { fail Refusal.changed_elsewhere }

  // Equal maps can differ in their order, which would still be saved.
  if series != proposal.after { series = proposal.after }
}
