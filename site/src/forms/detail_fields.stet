// The fields for one detail of a thing, and for the states that it can be in.
import icons { Icon }
import ../parts/icon_button { IconButton }
import ../rules/series { Detail, Kind, States, added_state }
import ../rules/staging { Spot }
import ../studio
import ./fields { MarkOptions }

pub view DetailFields(kind: Kind, edit detail: Detail, on.remove) {
  fn add_state() {
    @detail.states = @detail.states + [added_state(studio.new_id(), "")]
  }

  fn remove_state(id: Str) {
    @detail.states = States.of(@detail.states.filter(state => state.id != id)) else return
  }

  <div class="detail" role="group" aria-label="Detail {@detail.name}">
    <div class="line">
      <input
        class="name"
        aria-label="Detail"
        placeholder="Such as “Left sleeve”"
        value={edit @detail.name}
        autofocus={@detail.name.is_empty()}
      />
      <select aria-label="Where it's sketched" value={edit @detail.spot}>
        for spot in Spot.all {
          <option value={spot.name}>
            {if kind == :character { spot.on_character } else { spot.on_object }}
          </option>
        }
      </select>
      <IconButton icon={icons.trash_2} label="Remove this detail" on.click={on.remove()}/>
    </div>
    for index, state in @detail.states {
      label = if index == 0 { "Starts" } else { "Can be" }
      <div class="line state">
        <label>
          <small>{label}</small>
          <input
            value={edit @detail.states[index].name}
            autofocus={index > 0 and state.name.is_empty()}
          />
        </label>
        <select aria-label="Sketched as" value={edit @detail.states[index].mark}>
          <MarkOptions/>
        </select>
        if index > 0 {
          <IconButton
            icon={icons.x}
            label="Remove “{state.name}”"
            on.click={remove_state(state.id)}
          />
        }
      </div>
    }
    <button type="button" class="small ghost" on.click={add_state()}>
      <Icon name={icons.plus}/>"Add a state"
    </button>
  </div>
}
