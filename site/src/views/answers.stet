// The sleeve, the grommet and the spares, each beside the settings that decide it.
import ./cards { Answer, Field }
import ./names { grommet_name, sleeve_name }
import ./numbers { NumberInput }
import ./picking { SleeveChoice, misfit }
import ../rules/branch { Seat, SpareRoom }
import ../rules/plan { Plan }
import ../rules/sizing { Sizing }
import ../rules/sleeves
import ../state
import ../words { say }

pub view Answers() {
  <div class="answers">
    <section class="card" id="sleeve">
      <PartHeader
        title={say(:sleeve)}
        label={say(:sleeve_in_use)}
        is_on={state.settings.has_sleeve}
        on.switch={state.change_settings(it => it.has_sleeve = value)}
      />
      if state.settings.has_sleeve {
        if state.sizing is some(sizing) { <SleeveAnswer sizing={sizing}/> }
        <div class="settings"><SleeveChoice/><FillLimitField/></div>
      } else {
        <Answer figure={say(:switched_off)}>{say(:has_no_sleeve)}</Answer>
      }
    </section>
    <section class="card" id="grommet">
      <PartHeader
        title={say(:grommet)}
        label={say(:grommet_in_use)}
        is_on={state.settings.has_grommet}
        on.switch={state.change_settings(it => it.has_grommet = value)}
      />
      if state.settings.has_grommet {
        if state.sizing is some(sizing) { <GrommetAnswer sizing={sizing}/> }
        <div class="settings"><SeatField/></div>
      } else {
        <Answer figure={say(:switched_off)}>{say(:has_no_grommet)}</Answer>
      }
    </section>
    <section class="card" id="spares">
      <header>
        <h2>{say(:spares)}</h2>
        <label>
          <input
            type="checkbox"
            role="switch"
            checked={state.shows_spares}
            on.change={state.show_spares(checked)}
          />
          {say(:show_spares)}
        </label>
      </header>
      if state.plan is some(plan) { <SparesAnswer plan={plan}/> }
      <div class="settings"><SpareFields/></div>
    </section>
  </div>
}

view PartHeader(title: Str, label: Str, is_on: Bool, on.switch: Bool) {
  <header>
    <h2>{title}</h2>
    <label>
      <input
        type="checkbox"
        role="switch"
        aria-label={label}
        checked={is_on}
        on.change={on.switch(checked)}
      />
      {say(:in_use)}
    </label>
  </header>
}

view SleeveAnswer(sizing: Sizing) {
  limit = sizing.needs.fill_limit

  if sizing.sleeve is some(sleeve) {
    fill = sleeve.fill(sizing.bundle)
    <Answer figure={sleeve_name(sleeve)}>
      {say(:sleeve_detail("{sleeve.bore}", "{sizing.taped_diameter}", "{fill}"))}
    </Answer>
    <div class="gauge" aria-hidden="true">
      <span style.width="{F64(fill)}%"></span>
      <i style.left="{limit}%"></i>
    </div>
  } else if state.picked is some(picked)
      and misfit(picked, sizing.bundle, sizing.needs) is some(reason) {
    least = sleeves.least_bore(sizing.bundle, sizing.needs)
    <Answer figure={reason} is_missing={true}>
      {say(:pick_unfit(sleeve_name(picked), "{least}"))}
    </Answer>
  } else {
    <Answer figure={say(:none_fits)} is_missing={true}>
      {say(:sleeve_needed("{sleeves.least_bore(sizing.bundle, sizing.needs)}"))}
    </Answer>
  }
}

view GrommetAnswer(sizing: Sizing) {
  match (sizing.seat_diameter, sizing.grommet) {
    (some(seat), some(grommet)) => <Answer figure={grommet_name(grommet)}>
      {say(:grommet_detail("{grommet.smallest}", "{grommet.largest}", "{seat}"))}
    </Answer>
    (some(seat), none) => <Answer figure={say(:none_fits)} is_missing={true}>
      {say(:grommet_needed("{seat}"))}
    </Answer>
    (none, _) => <Answer figure="—">{say(:grommet_waits)}</Answer>
  }
}

view SparesAnswer(plan: Plan) {
  (count, grown) = (plan.spares.wires.size, plan.spares.filled.diameter)
  (figure, reason) = match plan.spares.stop {
    :no_gap if plan.grommet_limits_spares => (say(:spare_count(count)), say(:grommet_is_full))
    :no_gap => (say(:spare_count(count)), say(:no_gap_left))
    :fill_limit => (say(:spare_count(count)), say(:limit_reached))
    :stopped_counting => (say(:at_least(count)), say(:stopped_counting))
  }

  <Answer figure={figure}>
    {reason}
    if grown > plan.sizing.bundle.diameter { " {say(:bundle_grows("{grown}"))}" }
    if state.spares_advice is :more_may_fit { " {say(:more_may_fit)}" }
  </Answer>
  if state.spares_advice is :warning(sleeve, grommet) {
    <p class="alert warning" role="status">
      {say(:packed_again)}
      if sleeve is some(it) { " {say(:would_not_fit(sleeve_name(it)))}" }
      if grommet is some(it) { " {say(:would_not_seal(grommet_name(it)))}" }
    </p>
  }
}

view FillLimitField() {
  <Field label={say(:fill_limit)} unit="%">
    <NumberInput
      kind={numbers.fill_limit}
      number={state.settings.fill_limit}
      on.entry={state.change_settings(it => it.fill_limit = value)}
    />
  </Field>
}

view SeatField() {
  <label>
    {say(:seat)}
    <select
      value={state.settings.grommet_seat()}
      disabled={not state.settings.has_sleeve}
      on.change={state.change_settings(it => it.seat = value)}
    >
      <option value={Seat.on_sleeve.name}>{say(:on_sleeve)}</option>
      <option value={Seat.on_tape.name}>{say(:on_tape)}</option>
    </select>
  </label>
}

view SpareFields() {
  <Field label={say(:spare_diameter)} unit="mm">
    <NumberInput
      kind={numbers.wire_diameter}
      number={state.settings.spare_diameter}
      on.entry={state.change_settings(it => it.spare_diameter = value)}
    />
  </Field>
  <label>
    {say(:spare_room)}
    <select
      value={state.settings.spare_room}
      on.change={state.change_settings(it => it.spare_room = value)}
    >
      <option value={SpareRoom.in_sleeve.name}>{say(:in_sleeve)}</option>
      <option value={SpareRoom.in_gaps.name}>{say(:in_gaps)}</option>
    </select>
  </label>
}
