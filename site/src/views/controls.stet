// Small controls that several parts of the page use.
import icons { Icon }

pub view IconButton(label: Str, icon: icons.Drawing, keys: Str? = none, ...button) {
  <button
    type="button"
    class="ghost icon"
    aria-label={label}
    data-tip={label}
    data-tip-keys={keys}
    ...
  >
    <Icon name={icon}/>
  </button>
}
