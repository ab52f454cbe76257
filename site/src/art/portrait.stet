// A thing, drawn with the marks that its look calls for.
import ../rules/series { Kind, Look, Thing }
import ../rules/staging { Spot }
import ./marks { MarkShape }
import ./people { Person }
import ./props { Prop }
import ./rooms { Room }

// A character faces the reader, so their left arm is on the right.
table mark_position(kind: Kind, spot: Spot) -> Str {
  :character | :top    => "translate(58 23)"
  :character | :upper  => "translate(63 56) scale(0.75)"
  :character | :left   => "translate(75 96)"
  :character | :right  => "translate(25 96)"
  :character | :middle => "translate(51 85)"
  :character | :bottom => "translate(60 133)"
  :prop      | :top    => "translate(52 15)"
  :prop      | :upper  => "translate(52 34) scale(1.2)"
  :prop      | :left   => "translate(31 58) scale(1.2)"
  :prop      | :right  => "translate(70 44) scale(1.2)"
  :prop      | :middle => "translate(48 54) scale(1.4)"
  :prop      | :bottom => "translate(50 80)"
  :room      | :top    => "translate(160 30) scale(2)"
  :room      | :upper  => "translate(262 60) scale(2)"
  :room      | :left   => "translate(32 92) scale(2.4)"
  :room      | :right  => "translate(272 146) scale(2.4)"
  :room      | :middle => "translate(160 104) scale(2.4)"
  :room      | :bottom => "translate(160 212) scale(2)"
}

table frame(kind: Kind) -> Str {
  :character => "-6 -6 112 166"
  :prop      => "-6 -6 112 112"
  :room      => "0 0 320 240"
}

// This goes inside an <svg>.
pub view Drawing(thing: Thing, look: Look) {
  match thing.kind {
    :character => <Person figure={thing.figure}/>
    :prop => <Prop figure={thing.figure}/>
    :room => <Room figure={thing.figure}/>
  }
  for index, detail in thing.details {
    state = detail.state(look.states[index]) else continue
    if state.mark == :plain { continue }
    <g class="mark" data-mark={state.mark.name} transform={mark_position(thing.kind, detail.spot)}>
      <MarkShape mark={state.mark}/>
    </g>
  }
}

pub view Portrait(thing: Thing, look: Look) {
  <svg class="art portrait" viewBox={frame(thing.kind)} aria-hidden="true">
    <Drawing thing={thing} look={look}/>
  </svg>
}
