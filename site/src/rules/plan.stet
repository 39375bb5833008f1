// Besides its sizing, the selected branch gets its estimate and its spares, which are too slow to
// count for every branch.
import ./branch { Settings }
import ./bundle { Bundle }
import ./estimate
import ./grommets { Grommet }
import ./size_lists { SizeLists }
import ./sizing { Sizing }
import ./sleeves { is_under_limit }
import ./spares { Spares }
import ./units { Mm }

pub data Plan {
  sizing: Sizing,
  estimate: Mm,
  spares: Spares,
  grommet_limits_spares: Bool,  // They may go up to the sleeve, but the grommet is tighter.
}

pub fn Plan.of(settings: Settings, sizing: Sizing) -> Plan {
  spec is_on_tape = settings.seat is :on_tape or not settings.has_sleeve

  claim identical(result.sizing, sizing)
  claim result.estimate == estimate.diameter(sizing.bundle, settings.factor)

  // The spares are of the size that she asked for, and are added to this very packing.
  claim result.spares.filled.wires == sizing.bundle.wires + result.spares.wires
  claim every spare in result.spares.wires { spare.diameter == settings.spare_diameter }
  claim if settings.spare_room is :in_gaps or sizing.sleeve is none {
    result.spares.filled.diameter == sizing.bundle.diameter
  }

  // The reason for having no more spares is true of her sleeve, grommet and settings.
  claim if result.spares.stop is :fill_limit {
    sizing.sleeve is some(sleeve)
      and result.spares.one_more_reaches(
        sizing.needs.fill_limit, settings.spare_diameter, sleeve.bore,
      )
  }

  claim result.grommet_limits_spares
    == (settings.spare_room is :in_sleeve
      and is_on_tape
      and sizing.sleeve is some(sleeve)
      and sizing.grommet is some(grommet)
      and grommet.largest < sleeve.bore)

  spec widest = match (settings.spare_room, sizing.sleeve, sizing.grommet) {
    (_, _, some(grommet)) if result.grommet_limits_spares => grommet.largest
    (:in_sleeve, some(sleeve), _) => sleeve.bore
    else => sizing.taped_diameter
  }

  claim if result.spares.stop is :no_gap {
    result.spares.leave_no_gap(settings.spare_diameter, widest - sizing.needs.tape)
  }

  // Someone who adds every spare where it's drawn can still use the same sleeve and grommet.
  claim if sizing.sleeve is some(sleeve) {
    result.spares.filled.diameter + sizing.needs.tape <= sleeve.bore
      and is_under_limit(result.spares.filled, sleeve.bore, sizing.needs.fill_limit)
  }

  claim if sizing.grommet is some(grommet) and is_on_tape {
    result.spares.filled.diameter + sizing.needs.tape <= grommet.largest
  }

  (bundle, limit) = (sizing.bundle, sizing.needs.fill_limit)
  room = room_for_spares(settings, sizing, sizing.grommet_on_tape(settings))
  Plan {
    sizing,
    estimate: estimate.diameter(bundle, settings.factor),
    spares: spares.find(bundle, settings.spare_diameter, room, sizing.sleeve, limit),
    grommet_limits_spares: room < room_for_spares(settings, sizing, none),
  }
}

// "Up to the sleeve" never gives fewer spares than "In the gaps only".
pub proof fn the_gaps_take_fewest(settings: Settings, lists: SizeLists, bundle: Bundle) {
  spec cramped = Settings { ..settings, spare_room: :in_gaps }

  require Sizing.of(settings, lists, bundle) returns _
    and Sizing.of(cramped, lists, bundle) returns _

  spec sizing = Sizing.of(settings, lists, bundle)
  spec cramped_sizing = Sizing.of(cramped, lists, bundle)

  require Plan.of(settings, sizing) returns _ and Plan.of(cramped, cramped_sizing) returns _

  claim Plan.of(cramped, cramped_sizing).spares.wires.size
    <= Plan.of(settings, sizing).spares.wires.size

  spares.more_room_never_gives_fewer(
    bundle,
    settings.spare_diameter,
    bundle.diameter,
    room_for_spares(settings, sizing, sizing.grommet_on_tape(settings)),
    sizing.sleeve,
    settings.fill_limit,
  )
}

// Returns how wide the bundle may grow, before it's taped.
fn room_for_spares(settings: Settings, sizing: Sizing, grommet_on_tape: Grommet?) -> Mm {
  if settings.spare_room is :in_gaps { return sizing.bundle.diameter }

  var tightest: Mm = sizing.sleeve?.bore else return sizing.bundle.diameter
  if grommet_on_tape is some(grommet) { tightest = min(tightest, grommet.largest) }
  tightest - sizing.needs.tape
}
