// A button that shows only an icon, and has its name in a tooltip.
import icons { Drawing, Icon }

pub view IconButton(icon: Drawing, label: Str, ...button) {
  <button type="button" class="icon ghost" aria-label={label} data-tip={label} ...>
    <Icon name={icon}/>
  </button>
}
