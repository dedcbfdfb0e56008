// A button that shows only an icon, and has its label as a tooltip.
import icons { Icon }

pub view IconButton(label: Str, icon: icons.Drawing, ...button) {
  <button class="ghost icon" aria-label={label} data-tip={label} ...><Icon name={icon}/></button>
}
