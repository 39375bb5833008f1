// The grommets that the plant stocks, and what the page makes of each one.
import ./numbers { NumberInput }
import ./size_list { SizeList, SizeListCard, change_part }
import ../rules/grommets { Grommet }
import ../rules/sizing { Sizing }
import ../state
import ../words { say }

pub view GrommetList() {
  <SizeListCard
    id="grommet-list"
    list={:grommets}
    parts={state.inputs.lists.grommets}
    sizes={[("smallest", :seals_from), ("largest", :seals_to)]}
  >
    view size(grommet, field) { <GrommetSize grommet={grommet} field={field}/> }
    view verdict(grommet) {
      if state.sizing is some(sizing) { <GrommetBadge grommet={grommet} sizing={sizing}/> }
    }
  </SizeListCard>
}

view GrommetSize(grommet: Grommet, field: Str) {
  row = SizeList.grommets.row_name(grommet.id)

  match field {
    "smallest" => <NumberInput
      kind={numbers.bore}
      aria-label={say(:smallest_of(row))}
      number={grommet.smallest}
      on.entry={change_part(grommet, it => it.smallest = value)}
    />
    else => <NumberInput
      kind={numbers.bore}
      aria-label={say(:largest_of(row))}
      number={grommet.largest}
      on.entry={change_part(grommet, it => it.largest = value)}
    />
  }
}

view GrommetBadge(grommet: Grommet, sizing: Sizing) {
  seat = sizing.seat_diameter else return

  match grommet.verdict(seat) {
    :fits if sizing.grommet == grommet => <b class="badge primary">{say(:chosen)}</b>
    :fits => <span class="badge success">{say(:fits)}</span>
    :too_tight => <span class="badge">{say(:too_tight)}</span>
    :too_loose => <span class="badge">{say(:too_loose)}</span>
    :backward => <span class="badge danger">{say(:backward)}</span>
  }
}
