// Scripts for the sample, and the steps that their tests share.
import ../series { Panel, Series }
import ./proposal { Proposal, propose }

pub const road_north = """
  Scene: The road north
  When: Two days later

  3.1.1 Ren takes the lantern.
  With: Ren, Mio, Moon lantern
  Says: My turn.
  - Ren: Cheek = scarred
  - Moon lantern: to Ren
  """

pub const left_behind = """
  Scene: The road north
  3.1.1
  With: mio, gray sword
  - Gray sword: to Mio
  Scene: Left behind
  Before: The road north
  3.1.2
  With: Ren, The Heron, Gray sword
  - Gray sword: to Ren
  - The Heron: dies
  Scene: The road north
  3.1.3
  With: Gray sword
  - Gray sword: destroyed
  """

pub const the_roof = """
  Scene: The roof
  Before: The last lesson
  3.1.1 Ren slips.
  With: Ren
  - Ren: Cheek = grazed
  """

pub const five_mistakes = """
  Scene: The road north
  3.1.1
  With: Ren, Moi, Moon lantern
  - Ren: Nose = broken
  - Gray sword: to Ren
  - Moon lantern: to Ren
  - Moon lantern: to nobody
  2.4.3
  With: Ren
  """

pub const the_river = """
  Scene: Ambush on the bridge
  1.3.2 The river runs on.
  Was: 1.3.2
  With: Willow Bridge
  """

pub fn proposed(series: Series, text: Str, stem: Str = "new") -> Proposal {
  match propose(series, text, stem) {
    :ready(proposal) => proposal
    :faulty(mistakes) => panic("line {mistakes[0].line}: {mistakes[0].text}\n{text}")
  }
}

pub fn panel_at(series: Series, place: Str) -> Panel {
  series.story().first_where(it => it.place.short() == place) else panic("there's no {place}")
}
