// The part of a plan that's quick to work out, which the overview needs for every branch. `Plan.of`
// takes these answers as they are, and claims that they're right.
import ./branch { Settings }
import ./bundle { Bundle }
import ./grommets { Grommet }
import ./picks
import ./size_lists { SizeLists }
import ./sleeves { Needs, Sleeve }
import ./tape { Wrap }
import ./units { Mm }

pub data Sizing {
  bundle: Bundle,
  taped_diameter: Mm,
  wrap: Wrap,
  needs: Needs,
  sleeve: Sleeve?,
  seat_diameter: Mm?,
  grommet: Grommet?,
}

pub fn Sizing.of(settings: Settings, lists: SizeLists, bundle: Bundle) -> Sizing {
  needs = Needs { tape: settings.tape.build_up(), fill_limit: settings.fill_limit }
  taped_diameter = bundle.diameter + needs.tape
  sleeve = sleeve_for(settings, lists.sleeves, bundle, needs)
  seat_diameter: Mm? = match settings.grommet_seat() {
    _ if not settings.has_grommet => none
    :on_sleeve => sleeve?.outside()
    :on_tape => taped_diameter
  }

  grommet = if seat_diameter is some(seat) { grommets.choose(lists.grommets, seat) } else { none }
  wrap = settings.tape.wrap(taped_diameter, settings.length)
  Sizing { bundle, taped_diameter, wrap, needs, sleeve, seat_diameter, grommet }
}

// A pick that doesn't fit gives no sleeve, and no other is put in its place without her knowing.
fn sleeve_for(settings: Settings, list: [Sleeve], bundle: Bundle, needs: Needs) -> Sleeve? {
  if not settings.has_sleeve { return none }
  if settings.picked_sleeve is none { return sleeves.choose(list, bundle, needs) }

  picked = try picks.row(settings.picked_sleeve, list)
  if picked.verdict(bundle, needs) is :fits { picked } else { none }
}
