// The sleeves that the plant stocks, and what the page makes of each one.
import ./numbers { NumberInput }
import ./size_list { SizeList, SizeListCard, change_part }
import ../rules/sizing { Sizing }
import ../rules/sleeves { Sleeve }
import ../state
import ../words { say }

pub view SleeveList() {
  <SizeListCard
    id="sleeve-list"
    list={:sleeves}
    parts={state.inputs.lists.sleeves}
    sizes={[("bore", :bore), ("wall", :wall)]}
  >
    view size(sleeve, field) { <SleeveSize sleeve={sleeve} field={field}/> }
    view verdict(sleeve) {
      if state.settings.has_sleeve and state.sizing is some(sizing) {
        <SleeveBadge sleeve={sleeve} sizing={sizing}/>
      }
    }
  </SizeListCard>
}

view SleeveSize(sleeve: Sleeve, field: Str) {
  row = SizeList.sleeves.row_name(sleeve.id)

  match field {
    "bore" => <NumberInput
      kind={numbers.bore}
      aria-label={say(:bore_of(row))}
      number={sleeve.bore}
      on.entry={change_part(sleeve, it => it.bore = value)}
    />
    else => <NumberInput
      kind={numbers.thickness}
      aria-label={say(:wall_of(row))}
      number={sleeve.wall}
      on.entry={change_part(sleeve, it => it.wall = value)}
    />
  }
}

view SleeveBadge(sleeve: Sleeve, sizing: Sizing) {
  fill = sleeve.fill(sizing.bundle)

  match sleeve.verdict(sizing.bundle, sizing.needs) {
    :fits if sizing.sleeve == sleeve => <b class="badge primary">"{say(:chosen)} · {fill}%"</b>
    :fits => <span class="badge success">"{say(:fits)} · {fill}%"</span>
    :too_full => <span class="badge">"{say(:too_full)} · {fill}%"</span>
    :too_narrow => <span class="badge">{say(:too_narrow)}</span>
  }
}
