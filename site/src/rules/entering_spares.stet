// What would happen if she entered the spares. They're counted with no wire moved, but entering
// them packs the bundle afresh, and that can come out wider.
import ./branch { Settings }
import ./bundle { Bundle }
import ./grommets { Grommet }
import ./packings { Packings }
import ./plan { Plan }
import ./size_lists { SizeLists }
import ./sizing { Sizing }
import ./sleeves { Sleeve }
import ./units { WireDiameter }
import ./wires { WireRow, max_wires }

// What the card adds to the count. A warning has the chosen parts that would no longer do.
pub type Advice = warning(sleeve: Sleeve?, grommet: Grommet?) | more_may_fit | nothing

pub fn advice(plan: Plan, settings: Settings, packings: Packings) -> Advice {
  spec sizing = plan.sizing

  // With no warning, more may fit exactly when one more would be under her sleeve's fill limit.
  spec has_fill_left = sizing.sleeve is some(sleeve)
    and not plan.spares.one_more_reaches(
      sizing.needs.fill_limit, settings.spare_diameter, sleeve.bore,
    )
  spec usual = if has_fill_left { Advice.more_may_fit } else { Advice.nothing }
  spec can_be_entered = plan.spares.wires.size > 0 and plan.spares.filled.wires.size <= max_wires
  spec is_on_tape = settings.seat is :on_tape or not settings.has_sleeve

  claim if not can_be_entered { result == usual }

  // She's warned of exactly the parts that she'd lose.
  claim if can_be_entered and wires.pack(rows(plan)) returns entered {
    loses_sleeve =
      sizing.sleeve is some(sleeve) and not sleeves.suits(sleeve, entered, sizing.needs)
    loses_grommet = is_on_tape
      and sizing.grommet is some(grommet)
      and not grommet.smallest <= entered.diameter + sizing.needs.tape <= grommet.largest
    if loses_sleeve or loses_grommet {
      result is :warning(named_sleeve, named_grommet)
        and named_sleeve == (if loses_sleeve { sizing.sleeve } else { none })
        and named_grommet == (if loses_grommet { sizing.grommet } else { none })
    } else {
      result == usual
    }
  }

  if rows_to_try(plan, settings) is some(tried) {
    (entered, needs) = (packings.bundle(tried), plan.sizing.needs)
    var sleeve = plan.sizing.sleeve, grommet = plan.sizing.grommet_on_tape(settings)
    if sleeve?.verdict(entered, needs) == :fits { sleeve = none }
    if grommet?.verdict(entered.diameter + needs.tape) == :fits { grommet = none }
    if sleeve is not none or grommet is not none { return :warning(sleeve, grommet) }
  }

  sleeve = plan.sizing.sleeve else return :nothing
  (spare, limit) = (settings.spare_diameter, plan.sizing.needs.fill_limit)
  if sleeve.has_fill_for(spare, plan.spares.filled, limit) { :more_may_fit } else { :nothing }
}

// She's never told that more may fit, and also that another would reach the limit.
pub proof fn no_more_fit_at_the_limit(
  settings: Settings,
  sizing: Sizing,
  packings: Packings,
  plan: Plan,
) {
  require Plan.of(settings, sizing) returns _ and plan == Plan.of(settings, sizing)
  require advice(plan, settings, packings) returns _
  claim not (advice(plan, settings, packings) is :more_may_fit and plan.spares.stop is :fill_limit)
}

// Unless she's warned, the parts that she was offered still do once she has entered the spares,
// whatever rows she puts them in.
pub proof fn no_warning_loses_no_part(
  settings: Settings,
  lists: SizeLists,
  bundle: Bundle,
  packings: Packings,
  plan: Plan,
  after: [WireRow],
) {
  require Sizing.of(settings, lists, bundle) returns _
  require plan.sizing == Sizing.of(settings, lists, bundle)
  require Plan.of(settings, plan.sizing) returns _ and plan == Plan.of(settings, plan.sizing)
  require advice(plan, settings, packings) returns _
  require advice(plan, settings, packings) is not :warning(_, _)
  require plan.spares.wires.size > 0 and bundle.wires.size + plan.spares.wires.size <= max_wires
  require every diameter: WireDiameter {
    wires.entered(after, diameter) == plan.spares.filled.count_of(diameter)
  }

  require wires.pack(rows(plan)) returns _
  claim if wires.pack(after) returns entered {
    taped = entered.diameter + settings.tape.build_up()
    (if plan.sizing.sleeve is some(sleeve) {
      taped <= sleeve.bore and sleeves.is_under_limit(entered, sleeve.bore, settings.fill_limit)
    })
      and if plan.sizing.grommet is some(grommet) {
        seat = if settings.seat is :on_sleeve and plan.sizing.sleeve is some(sleeve) {
          sleeve.bore + sleeve.wall * 2
        } else {
          taped
        }

        grommet.smallest <= seat <= grommet.largest
      }
  }

  wires.same_wires_pack_alike(rows(plan), after)
}

// Returns the wires and their spares, unless there's no need to pack them.
pub fn rows_to_try(plan: Plan, settings: Settings) -> List<WireRow>? {
  if plan.spares.wires.is_empty() or plan.spares.filled.wires.size > max_wires { return none }
  if plan.sizing.sleeve is none and plan.sizing.grommet_on_tape(settings) is none { return none }
  rows(plan)
}

fn rows(plan: Plan) -> List<WireRow> {
  claim every diameter: WireDiameter {
    wires.entered(result, diameter) == plan.spares.filled.count_of(diameter)
  }

  plan.spares.filled.wires.map(wire => WireRow { id: 0, diameter: wire.diameter, count: 1 })
}
