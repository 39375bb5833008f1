import ./branch { Seat }
import ./sleeves { FillLimit, Sleeve }
import ./tape { Tape }
import ./units { WireDiameter }
import ./wires { WireRow, max_wires }
import ../example

const usual = Settings { ..example.settings, spare_diameter: 6 }

const stock = SizeLists {
  sleeves: [
    Sleeve { id: 1, name: "S12", bore: 12.5, wall: 1 },
    Sleeve { id: 2, name: "S17", bore: 17, wall: 1.5 },
  ],
  grommets: [
    Grommet { id: 1, name: "G14", smallest: 12.5, largest: 14 },
    Grommet { id: 2, name: "G19", smallest: 14, largest: 19 },
    Grommet { id: 3, name: "G22", smallest: 19, largest: 22 },
  ],
}

const no_sleeves = SizeLists { ..stock, sleeves: [] }
const s15 = Sleeve { id: 3, name: "S15", bore: 15, wall: 1 }

pub fn plan_of(settings: Settings, lists: SizeLists, bundle: Bundle) -> Plan {
  Plan.of(settings, Sizing.of(settings, lists, bundle))
}

// Two 6 mm wires are 12 mm across, and 12.52 mm once they're taped.
fn plan_for(settings: Settings, lists: SizeLists = stock) -> Plan {
  plan_of(settings, lists, Bundle.in_a_row([6, 6]))
}

test "the sleeve goes over the tape, and the grommet over the sleeve" {
  plan = plan_for(usual)
  expect plan.sizing.taped_diameter == 12.52
  expect plan.sizing.sleeve?.name == "S17"
  expect plan.sizing.seat_diameter == 20 and plan.sizing.grommet?.name == "G22"
  expect plan.spares.wires.size == 2
}

test "a grommet on the tape is smaller, and leaves no room for the spares" {
  plan = plan_for(Settings { ..usual, seat: :on_tape })
  expect plan.sizing.seat_diameter == 12.52 and plan.sizing.grommet?.name == "G14"
  expect plan.spares.wires.is_empty()
}

// The spares need 16.39 mm, and this tape leaves 16.36.
test "spares leave room for the tape" {
  tape = Tape { width: 19, thickness: 0.16, overlap: 50 }
  expect plan_for(Settings { ..usual, tape }).spares.wires.is_empty()
}

test "with no sleeve there's no grommet to go on it, and spares keep to the gaps" {
  plan = plan_for(Settings { ..usual, spare_diameter: 3.9 }, no_sleeves)
  expect plan.sizing.sleeve is none
    and plan.sizing.seat_diameter is none
    and plan.sizing.grommet is none
  expect plan.spares.wires.size == 2 and plan.spares.filled.diameter == 12
}

test "the largest and smallest branches that can be entered have a plan" {
  set_time_limit(120s)
  diameter: WireDiameter = each(0.1, 50)
  bundle = wires.pack([WireRow { id: 1, diameter, count: max_wires }])
  tape = Tape { width: 1, thickness: 20, overlap: 90 }
  sleeve = Sleeve { id: 1, name: "", bore: 2000, wall: 20 }
  settings = Settings { ..usual, length: 100_000, tape, spare_diameter: 50 }
  plan = plan_of(settings, SizeLists { sleeves: [sleeve], grommets: [] }, bundle)
  expect bundle.density() >= 80
  expect plan.sizing.sleeve == sleeve and plan.sizing.wrap.turns == 1_000_000
  expect not plan.spares.wires.is_empty()
}

type Few = Int where 1 <= it <= 3
type Ordinary = Mm where 1 <= it <= 6

// The claims would allow a search that found nothing, and always said "At least 0".
test "the count of spares never stops early, and the sleeve takes no fewer than the gaps" (
  entries: [(Few, Ordinary); 2],
  spare_diameter: Ordinary,
  fill_limit: FillLimit,
  seat: Seat,
) {
  set_time_limit(120s)
  bundle = wires.pack(entries.map(((count, diameter)) => WireRow { id: 0, count, diameter }))
  entered = Settings { ..usual, spare_diameter, fill_limit, seat }
  in_gaps = plan_of(Settings { ..entered, spare_room: :in_gaps }, example.lists, bundle).spares
  in_sleeve = plan_of(Settings { ..entered, spare_room: :in_sleeve }, example.lists, bundle).spares
  expect in_gaps.wires.size <= in_sleeve.wires.size
  for found in [in_gaps, in_sleeve] {
    expect (found.stop is :stopped_counting) == (found.wires.size == 300)
  }
}

test "without a sleeve, the grommet sits on the tape, and spares are as when none fits" {
  settings = Settings { ..usual, spare_diameter: 3.9, fill_limit: 30 }
  plan = plan_for(Settings { ..settings, has_sleeve: false })
  expect plan.sizing.sleeve is none
    and plan.sizing.seat_diameter == 12.52
    and plan.sizing.grommet?.name == "G14"
  expect plan.spares == plan_for(settings, no_sleeves).spares
}

test "a grommet that's switched off isn't chosen, and doesn't limit the spares" {
  plan = plan_for(Settings { ..usual, seat: :on_tape, has_grommet: false })
  expect plan.sizing.grommet is none and plan.sizing.seat_diameter is none
  expect plan.spares.wires.size == 2 and not plan.grommet_limits_spares
}

test "a pick that fits gets the answers that it would as the only sleeve in the list" {
  sleeve = example.lists.sleeves[each(2..7)]
  plan = plan_for(Settings { ..example.settings, picked_sleeve: sleeve.id }, example.lists)
  expect plan.sizing.sleeve == sleeve
  expect plan == plan_for(example.settings, SizeLists { ..example.lists, sleeves: [sleeve] })
}

// The wires fill exactly 32% of a 15 mm bore.
test "a pick that's too narrow for the tape, or at the fill limit, is as when none fits" {
  lists = SizeLists { ..stock, sleeves: stock.sleeves + [s15] }
  automatic = Settings { ..usual, fill_limit: 32 }
  picked = Settings { ..automatic, picked_sleeve: s15.id }
  expect plan_for(automatic, lists).sizing.sleeve?.name == "S17"
  expect plan_for(picked, lists) == plan_for(automatic, no_sleeves)
  expect plan_for(Settings { ..picked, fill_limit: 33 }, lists).sizing.sleeve == s15
  expect plan_for(Settings { ..usual, picked_sleeve: 1 }) == plan_for(usual, no_sleeves)
}
