// What the cards of answers and settings are made of.

// A labeled input, with its unit after it.
pub view Field(label: Str, unit: Str, children: view()) {
  <label>
    {label}
    <span class="input">children() <span aria-hidden="true">{unit}</span></span>
  </label>
}

// A figure, and a sentence that explains it.
pub view Answer(figure: Str, is_missing: Bool = false, children: view()) {
  <div class="answer" role="status">
    <strong class.danger={is_missing}>{figure}</strong>
    <p>children()</p>
  </div>
}
