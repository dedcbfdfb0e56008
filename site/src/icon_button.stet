// Buttons that show only an icon.
import icons { Icon }

pub view IconButton(label: Str, icon: icons.Drawing, has_tooltip: Bool = true, ...button) {
  <button class="ghost icon" aria-label={label} data-tip={if has_tooltip { label }} ...>
    <Icon name={icon}/>
  </button>
}

// The cross in a dialog's corner.
pub view CloseButton(on.close) {
  <IconButton label="Close" icon={icons.x} has_tooltip={false} on.click={on.close()}/>
}
