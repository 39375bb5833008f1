// What would happen if she entered the spares. They're counted with no wire moved, but entering
// them packs the bundle afresh, and that can come out wider.
import ./branch { Settings }
import ./grommets { Grommet }
import ./plan { Plan }
import ./sleeves { Sleeve }
import ./wires { WireRow, max_wires }

// A warning has the chosen parts that would no longer do.
pub type Advice = warning(sleeve: Sleeve?, grommet: Grommet?) | more_may_fit | nothing

pub fn advice(plan: Plan, settings: Settings) -> Advice {
  spec can_be_entered =
    not plan.spares.wires.is_empty() and plan.spares.filled.wires.size <= max_wires

  // Unless she's warned, the parts that she was offered still do once she has entered the spares.
  claim if result is not :warning(_, _)
      and can_be_entered
      and wires.pack(rows(plan)) returns entered {
    (if plan.sleeve is some(sleeve) { sleeves.suits(sleeve, entered, plan.needs) })
      and if plan.grommet is some(grommet)
          and (settings.seat is :on_tape or not settings.has_sleeve) {
            grommet.smallest <= entered.diameter + plan.needs.tape <= grommet.largest
          }
  }

  if plan.more_may_fit { :more_may_fit } else { :nothing }
}

// Returns a row for each wire and each spare.
fn rows(plan: Plan) -> List<WireRow> {
  plan.spares.filled.wires.map(wire => WireRow { id: 0, diameter: wire.diameter, count: 1 })
}
