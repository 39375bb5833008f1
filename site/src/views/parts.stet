import icons { Icon }
import ../rules/units { Mm }
import ../words { say }

// A labeled input, with its unit after it.
pub view Field(label: Str, unit: Str, children: view()) {
  <label>
    {label}
    <span class="input">children() <span aria-hidden="true">{unit}</span></span>
  </label>
}

pub view RemoveButton(name: Str, on.remove) {
  <button class="ghost icon small" aria-label={say(:remove(name))} on.click={on.remove()}>
    <Icon name={icons.x}/>
  </button>
}

// A figure, and a sentence that explains it.
pub view Answer(figure: Str, is_missing: Bool = false, children: view()) {
  <div class="answer" role="status">
    <strong class.danger={is_missing}>{figure}</strong>
    <p>children()</p>
  </div>
}

// A part that has no number goes by its size.
pub fn name_or(name: Str, diameter: Mm) -> Text {
  if name.is_blank() { "Ø {diameter} mm" } else { name }
}
