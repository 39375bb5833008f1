// From the inside out, a branch has its wires, their tape, a sleeve and a grommet.
import ./branch { Settings }
import ./bundle { Bundle }
import ./estimate
import ./geometry { is_enclosed }
import ./grommets { Grommet }
import ./size_lists { SizeLists }
import ./sizing { Sizing }
import ./sleeves { Needs, Sleeve, is_under_limit }
import ./spares { Spares }
import ./tape { Wrap }
import ./units { Mm }

// Every answer that the page shows.
pub data Plan {
  bundle: Bundle,
  estimate: Mm,
  taped_diameter: Mm,
  wrap: Wrap,
  needs: Needs,
  sleeve: Sleeve?,
  seat_diameter: Mm?,  // This is none if there's no grommet, or it waits for a sleeve that fits.
  grommet: Grommet?,
  spares: Spares,
  grommet_limits_spares: Bool,  // They may go up to the sleeve, but the grommet is tighter.
  more_may_fit: Bool,  // The sleeve's fill limit would allow one more spare than was counted.
}

// The bundle is passed in so that it's only packed again when the wires change.
pub fn Plan.of(settings: Settings, lists: SizeLists, bundle: Bundle) -> Plan {
  claim identical(result.bundle, bundle)
  claim result.estimate == estimate.diameter(bundle, settings.factor)

  // The tape is measured over its own layers.
  claim result.taped_diameter == bundle.diameter + settings.tape.build_up()
  claim result.wrap == settings.tape.wrap(result.taped_diameter, settings.length)

  // The sleeve is the right one from her list, for her tape and her fill limit.
  claim result.needs.tape == settings.tape.build_up()
    and result.needs.fill_limit == settings.fill_limit
  claim match settings.picked_sleeve {
    _ if not settings.has_sleeve => result.sleeve is none
    none => sleeves.is_right_choice(result.sleeve, lists.sleeves, bundle, result.needs)
    some(id) => if lists.sleeves.first_where(it => it.id == id) is some(picked)
        and sleeves.suits(picked, bundle, result.needs) {
      result.sleeve == picked
    } else {
      result.sleeve is none
    }
  }

  // Whether it's picked or not, a sleeve never cuts a wire or its tape, and is never too full.
  claim if result.sleeve is some(sleeve) {
    (every wire in bundle.wires { is_enclosed(wire, sleeve.bore) })
      and result.taped_diameter <= sleeve.bore
      and is_under_limit(bundle, sleeve.bore, settings.fill_limit)
  }

  // The grommet is the right one from her list, for what she said it sits on.
  claim match (settings.seat, result.sleeve) {
    _ if not settings.has_grommet => result.seat_diameter is none and result.grommet is none
    _ if not settings.has_sleeve => result.seat_diameter == result.taped_diameter
    (:on_tape, _) => result.seat_diameter == result.taped_diameter
    (:on_sleeve, some(sleeve)) => result.seat_diameter == sleeve.bore + sleeve.wall * 2
    (:on_sleeve, none) => result.seat_diameter is none and result.grommet is none
  }

  claim if result.seat_diameter is some(seat) {
    grommets.is_right_choice(result.grommet, lists.grommets, seat)
  }

  // The spares are of the size that she asked for, and are added to this very packing.
  claim result.spares.filled.wires == bundle.wires + result.spares.wires
  claim every spare in result.spares.wires { spare.diameter == settings.spare_diameter }
  claim if settings.spare_room is :in_gaps or result.sleeve is none {
    result.spares.filled.diameter == bundle.diameter
  }

  // The reason for having no more spares is true of her sleeve, grommet and settings.
  claim if result.spares.stop is :fill_limit {
    result.sleeve is some(sleeve)
      and result.spares.one_more_reaches(settings.fill_limit, settings.spare_diameter, sleeve.bore)
  }

  claim result.grommet_limits_spares
    == (settings.spare_room is :in_sleeve
      and settings.seat is :on_tape
      and result.sleeve is some(sleeve)
      and result.grommet is some(grommet)
      and grommet.largest < sleeve.bore)

  spec widest = match (settings.spare_room, result.sleeve, result.grommet) {
    (_, _, some(grommet)) if result.grommet_limits_spares => grommet.largest
    (:in_sleeve, some(sleeve), _) => sleeve.bore
    else => result.taped_diameter
  }

  claim if result.spares.stop is :no_gap {
    result.spares.leave_no_gap(settings.spare_diameter, widest - settings.tape.build_up())
  }

  // More may fit exactly when one more would be under her sleeve's fill limit.
  claim result.more_may_fit
    == (result.sleeve is some(sleeve)
      and not result.spares.one_more_reaches(
        settings.fill_limit, settings.spare_diameter, sleeve.bore,
      ))

  // She's never told that, and also that another would reach the limit.
  claim not (result.more_may_fit and result.spares.stop is :fill_limit)

  // Someone who adds every spare where it's drawn can still use the same sleeve and grommet.
  claim if result.sleeve is some(sleeve) {
    result.spares.filled.diameter + settings.tape.build_up() <= sleeve.bore
      and is_under_limit(result.spares.filled, sleeve.bore, settings.fill_limit)
  }

  claim if result.grommet is some(grommet)
      and (settings.seat is :on_tape or not settings.has_sleeve) {
    result.spares.filled.diameter + settings.tape.build_up() <= grommet.largest
  }

  claim if result.grommet is some(grommet) and settings.seat is :on_sleeve and settings.has_sleeve {
    result.sleeve is some(sleeve) and sleeve.bore + sleeve.wall * 2 <= grommet.largest
  }

  // The overview and the parts to order have these same answers.
  spec sized = Sizing.of(settings, lists, bundle)
  claim result.sleeve == sized.sleeve
    and result.grommet == sized.grommet
    and result.wrap == sized.wrap

  Sizing { taped_diameter, wrap, needs, sleeve, seat_diameter, grommet, .. } =
    Sizing.of(settings, lists, bundle)
  room = room_for_spares(settings, bundle, sleeve, grommet)
  found = spares.find(bundle, settings.spare_diameter, room, sleeve, settings.fill_limit)
  Plan {
    bundle,
    estimate: estimate.diameter(bundle, settings.factor),
    taped_diameter,
    wrap,
    needs,
    sleeve,
    seat_diameter,
    grommet,
    spares: found,
    grommet_limits_spares: room < room_for_spares(settings, bundle, sleeve, none),
    more_may_fit: sleeve is some(tube)
      and tube.has_fill_for(settings.spare_diameter, found.filled, settings.fill_limit),
  }
}

// "Up to the sleeve" never gives fewer spares than "In the gaps only".
pub proof fn the_gaps_take_fewest(settings: Settings, lists: SizeLists, bundle: Bundle) {
  spec cramped = Settings { ..settings, spare_room: :in_gaps }

  require Plan.of(settings, lists, bundle) returns _ and Plan.of(cramped, lists, bundle) returns _

  spec plan = Plan.of(settings, lists, bundle)
  claim Plan.of(cramped, lists, bundle).spares.wires.size <= plan.spares.wires.size

  spares.more_room_never_gives_fewer(
    bundle,
    settings.spare_diameter,
    bundle.diameter,
    room_for_spares(settings, bundle, plan.sleeve, plan.grommet),
    plan.sleeve,
    settings.fill_limit,
  )
}

// Returns how wide the bundle may grow, before it's taped.
fn room_for_spares(settings: Settings, bundle: Bundle, sleeve: Sleeve?, grommet: Grommet?) -> Mm {
  if settings.spare_room is :in_gaps { return bundle.diameter }

  var tightest: Mm = sleeve?.bore else return bundle.diameter
  if settings.seat is :on_tape and grommet is some(seal) { tightest = min(tightest, seal.largest) }
  tightest - settings.tape.build_up()
}
