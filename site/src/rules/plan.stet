// From the inside out, a branch has its wires, their tape, a sleeve and a grommet.
import ./bundle { Bundle }
import ./estimate
import ./geometry { is_enclosed }
import ./grommets { Grommet }
import ./job { Job }
import ./sleeves { Needs, Sleeve, is_under_limit }
import ./spares { Spares }
import ./tape { Wrap }
import ./units { Mm }

// Every answer that the page shows.
pub data Plan {
  bundle: Bundle,
  estimate: Mm,
  taped_diameter: Mm,
  wrap: Wrap,
  needs: Needs,
  sleeve: Sleeve?,
  seat_diameter: Mm?,  // This is none if the grommet goes on a sleeve, and no sleeve fits.
  grommet: Grommet?,
  spares: Spares,
  grommet_limits_spares: Bool,  // They may go up to the sleeve, but the grommet is tighter.
  more_may_fit: Bool,  // The sleeve's fill limit would allow one more spare than was counted.
}

// The bundle is passed in so that it's only packed again when the wires change.
pub fn Plan.of(job: Job, bundle: Bundle) -> Plan {
  claim identical(result.bundle, bundle)
  claim result.estimate == estimate.diameter(bundle, job.factor)

  // The tape is measured over its own layers.
  claim result.taped_diameter == bundle.diameter + job.tape.build_up()
  claim result.wrap == job.tape.wrap(result.taped_diameter, job.length)

  // The sleeve is the right one from her list, for her tape and her fill limit.
  claim result.needs.tape == job.tape.build_up() and result.needs.fill_limit == job.fill_limit
  claim sleeves.is_right_choice(result.sleeve, job.sleeves, bundle, result.needs)
  claim if result.sleeve is some(sleeve) {
    (every wire in bundle.wires { is_enclosed(wire, sleeve.bore) })
      and is_under_limit(bundle, sleeve.bore, job.fill_limit)
  }

  // The grommet is the right one from her list, for what she said it sits on.
  claim match (job.seat, result.sleeve) {
    (:on_tape, _) => result.seat_diameter == result.taped_diameter
    (:on_sleeve, some(sleeve)) => result.seat_diameter == sleeve.bore + sleeve.wall * 2
    (:on_sleeve, none) => result.seat_diameter is none and result.grommet is none
  }

  claim if result.seat_diameter is some(seat) {
    grommets.is_right_choice(result.grommet, job.grommets, seat)
  }

  // The spares are of the size that she asked for, and are added to this very packing.
  claim result.spares.filled.wires == bundle.wires + result.spares.wires
  claim every spare in result.spares.wires { spare.diameter == job.spare_diameter }
  claim if job.spare_room is :in_gaps or result.sleeve is none {
    result.spares.filled.diameter == bundle.diameter
  }

  // The reason for having no more spares is true of her sleeve, grommet and settings.
  claim if result.spares.stop is :fill_limit {
    result.sleeve is some(sleeve)
      and result.spares.one_more_reaches(job.fill_limit, job.spare_diameter, sleeve.bore)
  }

  claim result.grommet_limits_spares
    == (job.spare_room is :in_sleeve
      and job.seat is :on_tape
      and result.sleeve is some(sleeve)
      and result.grommet is some(grommet)
      and grommet.largest < sleeve.bore)

  spec widest = match (job.spare_room, result.sleeve, result.grommet) {
    (_, _, some(grommet)) if result.grommet_limits_spares => grommet.largest
    (:in_sleeve, some(sleeve), _) => sleeve.bore
    else => result.taped_diameter
  }

  claim if result.spares.stop is :no_gap {
    result.spares.leave_no_gap(job.spare_diameter, widest - job.tape.build_up())
  }

  // She's told that more may fit exactly when one more would be under her sleeve's fill limit.
  claim result.more_may_fit
    == (result.sleeve is some(sleeve)
      and not result.spares.one_more_reaches(job.fill_limit, job.spare_diameter, sleeve.bore))

  // She's never told that, and also that another would reach the limit.
  claim not (result.more_may_fit and result.spares.stop is :fill_limit)

  // Someone who adds every spare can still use the sleeve and the grommet that they were offered.
  claim if result.sleeve is some(sleeve) {
    result.spares.filled.diameter + job.tape.build_up() <= sleeve.bore
      and is_under_limit(result.spares.filled, sleeve.bore, job.fill_limit)
  }

  claim if result.grommet is some(grommet) and job.seat is :on_tape {
    result.spares.filled.diameter + job.tape.build_up() <= grommet.largest
  }

  claim if result.grommet is some(grommet) and job.seat is :on_sleeve {
    result.sleeve is some(sleeve) and sleeve.bore + sleeve.wall * 2 <= grommet.largest
  }

  needs = Needs { tape: job.tape.build_up(), fill_limit: job.fill_limit }
  taped_diameter = bundle.diameter + needs.tape
  sleeve = sleeves.choose(job.sleeves, bundle, needs)
  seat_diameter: Mm? = match job.seat {
    :on_sleeve => sleeve?.outside()
    :on_tape => taped_diameter
  }

  grommet = if seat_diameter is some(seat) { grommets.choose(job.grommets, seat) } else { none }
  room = room_for_spares(job, bundle, sleeve, grommet)
  found = spares.find(bundle, job.spare_diameter, room, sleeve, job.fill_limit)
  Plan {
    bundle,
    estimate: estimate.diameter(bundle, job.factor),
    taped_diameter,
    wrap: job.tape.wrap(taped_diameter, job.length),
    needs,
    sleeve,
    seat_diameter,
    grommet,
    spares: found,
    grommet_limits_spares: room < room_for_spares(job, bundle, sleeve, none),
    more_may_fit: sleeve is some(tube)
      and tube.has_fill_for(job.spare_diameter, found.filled, job.fill_limit),
  }
}

// "Up to the sleeve" never gives fewer spares than "In the gaps only".
pub proof fn the_gaps_take_fewest(job: Job, bundle: Bundle) {
  spec cramped = Job { ..job, spare_room: :in_gaps }

  require Plan.of(job, bundle) returns _ and Plan.of(cramped, bundle) returns _

  spec plan = Plan.of(job, bundle)
  claim Plan.of(cramped, bundle).spares.wires.size <= plan.spares.wires.size

  spares.more_room_never_gives_fewer(
    bundle,
    job.spare_diameter,
    bundle.diameter,
    room_for_spares(job, bundle, plan.sleeve, plan.grommet),
    plan.sleeve,
    job.fill_limit,
  )
}

// Returns how wide the bundle may grow, before it's taped.
fn room_for_spares(job: Job, bundle: Bundle, sleeve: Sleeve?, grommet: Grommet?) -> Mm {
  if job.spare_room is :in_gaps { return bundle.diameter }

  var tightest: Mm = sleeve?.bore else return bundle.diameter
  if job.seat is :on_tape and grommet is some(seal) { tightest = min(tightest, seal.largest) }
  tightest - job.tape.build_up()
}
