import icons { Icon }
import ../words { say }

// A labeled input, with its unit after it.
pub view Field(label: Str, unit: Str, children: view()) {
  <label>
    {label}
    <span class="input">children() <span aria-hidden="true">{unit}</span></span>
  </label>
}

pub view RemoveButton(name: Str, on.remove) {
  <button class="ghost icon small" aria-label={say(:remove(name))} on.click={on.remove()}>
    <Icon name={icons.x}/>
  </button>
}
