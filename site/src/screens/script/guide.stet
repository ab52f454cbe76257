// A short guide to a script's form.

data Tip { example: Text, meaning: Text }

const tips: List<Tip> = [
  Tip {
    example: "Scene: The road north",
    meaning: "The scene of the panels below. A new title goes last in the story.",
  },
  Tip { example: "When: Two days later", meaning: "Its label." },
  Tip { example: "Before: The fire", meaning: "Moves it to just before that scene." },
  Tip { example: "3.1.1 Ren slips.", meaning: "A new panel's place, and what happens." },
  Tip {
    example: "Was: 1.2.2",
    meaning: "Revises that panel instead. It keeps its art, and loses what you leave out.",
  },
  Tip { example: "With: Ren, Moon lantern", meaning: "Who and what is in it." },
  Tip { example: "Says: My turn.", meaning: "Its dialogue." },
  Tip { example: "- Ren: Cheek = scarred", meaning: "A change. A new state is added." },
  Tip { example: "- Moon lantern: to Ren", meaning: "A handover, from whoever has it." },
  Tip { example: "- Gray sword: from Ren to nobody", meaning: "One that names its giver." },
  Tip { example: "- Mio: dies", meaning: "A character's end." },
  Tip { example: "- Workshop: destroyed", meaning: "A prop's end, or a room's." },
  Tip {
    example: `With: "Mio, ""the fox"""`,
    meaning: "Quote a name that has , : = \" or “to” in it, or is “nobody”. Double its own quotes.",
  },
  Tip {
    example: `Scene: "Two strays" #2`,
    meaning: "The second scene in the story with that title.",
  },
]

pub view Guide() {
  <details open>
    <summary>"How to write a script"</summary>
    <dl>
      for tip in tips key tip.example {
        <dt><code>{tip.example}</code></dt>
        <dd>{tip.meaning}</dd>
      }
    </dl>
    <p class="muted">"Case, blank lines and indents don't count. A script deletes no panel."</p>
  </details>
}
