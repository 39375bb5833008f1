// From the inside out, a branch has its wires, their tape, a sleeve and a grommet. Every branch is
// sized, for the overview and the parts to order.
import ./branch { Settings }
import ./bundle { Bundle }
import ./geometry { is_enclosed }
import ./grommets { Grommet }
import ./picks
import ./size_lists { SizeLists }
import ./sleeves { Needs, Sleeve, is_under_limit }
import ./tape { Wrap }
import ./units { Mm }

pub type Sizing {
  pub readonly bundle: Bundle,
  pub readonly taped_diameter: Mm,
  pub readonly wrap: Wrap,
  pub readonly needs: Needs,
  pub readonly sleeve: Sleeve?,
  // This is none if there's no grommet, or it waits for a sleeve that fits.
  pub readonly seat_diameter: Mm?,
  pub readonly grommet: Grommet?,
}
  claim @taped_diameter == @bundle.diameter + @needs.tape
  // Whether it's picked or not, a sleeve never cuts a wire or its tape, and is never too full.
  claim if @sleeve is some(sleeve) {
    (every wire in @bundle.wires { is_enclosed(wire, sleeve.bore) })
      and @taped_diameter <= sleeve.bore
      and is_under_limit(@bundle, sleeve.bore, @needs.fill_limit)
  }
  // Whatever a grommet sits on, the taped bundle goes through it.
  claim if @grommet is some(grommet) { @taped_diameter <= grommet.largest }

// The bundle is passed in so that it's only packed again when the wires change.
pub fn Sizing.of(settings: Settings, lists: SizeLists, bundle: Bundle) -> Sizing {
  claim identical(result.bundle, bundle)

  // The tape is measured over its own layers.
  claim result.taped_diameter == bundle.diameter + settings.tape.build_up()
  claim result.wrap == settings.tape.wrap(result.taped_diameter, settings.length)

  // The sleeve is the right one from her list, for her tape and her fill limit.
  claim result.needs.tape == settings.tape.build_up()
    and result.needs.fill_limit == settings.fill_limit
  claim match settings.picked_sleeve {
    _ if not settings.has_sleeve => result.sleeve is none
    none => sleeves.is_right_choice(result.sleeve, lists.sleeves, bundle, result.needs)
    some(id) => if lists.sleeves.first_where(it => it.id == id) is some(picked)
        and sleeves.suits(picked, bundle, result.needs) {
      result.sleeve == picked
    } else {
      result.sleeve is none
    }
  }

  // The grommet is the right one from her list, for what she said it sits on.
  claim match (settings.seat, result.sleeve) {
    _ if not settings.has_grommet => result.seat_diameter is none and result.grommet is none
    _ if not settings.has_sleeve => result.seat_diameter == result.taped_diameter
    (:on_tape, _) => result.seat_diameter == result.taped_diameter
    (:on_sleeve, some(sleeve)) => result.seat_diameter == sleeve.bore + sleeve.wall * 2
    (:on_sleeve, none) => result.seat_diameter is none and result.grommet is none
  }

  claim if result.seat_diameter is some(seat) {
    grommets.is_right_choice(result.grommet, lists.grommets, seat)
  }

  // One that's on the sleeve goes over it, however many wires are inside.
  claim if result.grommet is some(grommet) and settings.seat is :on_sleeve and settings.has_sleeve {
    result.sleeve is some(sleeve) and sleeve.bore + sleeve.wall * 2 <= grommet.largest
  }

  needs = Needs { tape: settings.tape.build_up(), fill_limit: settings.fill_limit }
  taped_diameter = bundle.diameter + needs.tape
  sleeve = sleeve_for(settings, lists.sleeves, bundle, needs)
  seat_diameter: Mm? = match settings.grommet_seat() {
    _ if not settings.has_grommet => none
    :on_sleeve => sleeve?.outside()
    :on_tape => taped_diameter
  }

  grommet = if seat_diameter is some(seat) { grommets.choose(lists.grommets, seat) } else { none }
  wrap = settings.tape.wrap(taped_diameter, settings.length)
  Sizing { bundle, taped_diameter, wrap, needs, sleeve, seat_diameter, grommet }
}

// Only such a grommet can be outgrown by spares. One that's on the sleeve sits on the same size
// whatever is inside that.
pub fn Sizing.grommet_on_tape(self, settings: Settings) -> Grommet? {
  if settings.grommet_seat() is :on_tape { @grommet } else { none }
}

// A pick that doesn't fit gives no sleeve, and no other is put in its place without her knowing.
fn sleeve_for(settings: Settings, list: [Sleeve], bundle: Bundle, needs: Needs) -> Sleeve? {
  if not settings.has_sleeve { return none }
  if settings.picked_sleeve is none { return sleeves.choose(list, bundle, needs) }

  picked = try picks.row(settings.picked_sleeve, list)
  if picked.verdict(bundle, needs) is :fits { picked } else { none }
}
