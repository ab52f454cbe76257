// The fields that several forms share.
import ../rules/series { Id }
import ../rules/staging { Mark }
import ../studio

pub view HolderField(label: Str, edit holder: Id?) {
  <label>
    {label}
    <select value={edit @holder}>
      <option value="">"Nobody"</option>
      for thing in studio.series.things if thing.kind == :character {
        <option value={thing.id}>{thing.name}</option>
      }
    </select>
  </label>
}

pub view MarkOptions() {
  for mark in Mark.all { <option value={mark.name}>{mark.label}</option> }
}
