import ./cards { Answer, Field }
import ./numbers { NumberInput }
import ./spiral { Spiral }
import ../state
import ../words { say }

pub view Taping() {
  tape = state.settings.tape

  <div class="taping" id="tape">
    <section class="card">
      <h2>{say(:tape)}</h2>
      if state.sizing is some(sizing) {
        <Answer figure="{sizing.wrap.length} m">
          {say(:tape_detail(sizing.wrap.turns, tape.layers(), "{sizing.needs.tape}"))}
        </Answer>
      }
      <div class="settings"><TapeFields/></div>
    </section>
    <div class="board">
      if state.sizing is some(sizing) {
        <Spiral sizing={sizing} tape={tape} palette={state.palette}/>
      } else {
        <p class="blank">{say(:nothing_to_tape)}</p>
      }
    </div>
  </div>
}

view TapeFields() {
  settings = state.settings

  <Field label={say(:branch_length)} unit="mm">
    <NumberInput
      kind={numbers.length}
      number={settings.length}
      on.entry={state.change_settings(it => it.length = value)}
    />
  </Field>
  <Field label={say(:tape_width)} unit="mm">
    <NumberInput
      kind={numbers.width}
      number={settings.tape.width}
      on.entry={state.change_settings(it => it.tape.width = value)}
    />
  </Field>
  <Field label={say(:overlap)} unit="%">
    // A phone's decimal keypad has no minus sign.
    <NumberInput
      inputmode="text"
      kind={numbers.overlap}
      number={settings.tape.overlap}
      on.entry={state.change_settings(it => it.tape.overlap = value)}
    />
  </Field>
  <Field label={say(:tape_thickness)} unit="mm">
    <NumberInput
      kind={numbers.thickness}
      number={settings.tape.thickness}
      on.entry={state.change_settings(it => it.tape.thickness = value)}
    />
  </Field>
  <small class="muted">"{say(:tape_measured)} {say(:overlap_hint)}"</small>
}
