import ./branch { Seat }
import ./harness { Harness }
import ./job { Job }
import ./sleeves { FillLimit }
import ./tape { Tape }
import ./units { WireDiameter }
import ./wires { WireRow, max_wires }
import ../example

fn plan_of(job: Job, bundle: Bundle, has_sleeve: Bool = true, has_grommet: Bool = true) -> Plan {
  lone = Harness.of(job)
  Plan.of(Settings { ..lone.trunk().settings, has_sleeve, has_grommet }, lone.lists, bundle)
}

// Two 6 mm wires are 12 mm across, and 12.52 mm once they're taped.
fn plan_for(job: Job) -> Plan { plan_of(job, Bundle.in_a_row([6, 6])) }

fn stocked() -> Job {
  Job {
    sleeves: [
      Sleeve { id: 1, name: "S12", bore: 12.5, wall: 1 },
      Sleeve { id: 2, name: "S17", bore: 17, wall: 1.5 },
    ],
    grommets: [
      Grommet { id: 1, name: "G14", smallest: 12.5, largest: 14 },
      Grommet { id: 2, name: "G19", smallest: 14, largest: 19 },
      Grommet { id: 3, name: "G22", smallest: 19, largest: 22 },
    ],
    spare_diameter: 6,
  }
}

test "the sleeve goes over the tape, and the grommet over the sleeve" {
  plan = plan_for(stocked())
  expect plan.taped_diameter == 12.52
  expect plan.sleeve?.name == "S17"
  expect plan.seat_diameter == 20 and plan.grommet?.name == "G22"
  expect plan.spares.wires.size == 2
}

test "a grommet on the tape is smaller, and leaves no room for the spares" {
  plan = plan_for(Job { ..stocked(), seat: :on_tape })
  expect plan.seat_diameter == 12.52 and plan.grommet?.name == "G14"
  expect plan.spares.wires.is_empty()
}

// The spares need 16.39 mm, and this tape leaves 16.36.
test "spares leave room for the tape" {
  tape = Tape { width: 19, thickness: 0.16, overlap: 50 }
  expect plan_for(Job { ..stocked(), tape }).spares.wires.is_empty()
}

test "with no sleeve there's no grommet to go on it, and spares keep to the gaps" {
  plan = plan_for(Job { ..stocked(), sleeves: [], spare_diameter: 3.9 })
  expect plan.sleeve is none and plan.seat_diameter is none and plan.grommet is none
  expect plan.spares.wires.size == 2 and plan.spares.filled.diameter == 12
}

test "the largest and smallest jobs that can be entered have a plan" {
  set_time_limit(120s)
  diameter: WireDiameter = each(0.1, 50)
  bundle = wires.pack([WireRow { id: 1, diameter, count: max_wires }])
  tape = Tape { width: 1, thickness: 20, overlap: 90 }
  sleeve = Sleeve { id: 1, name: "", bore: 2000, wall: 20 }
  plan = plan_of(Job { sleeves: [sleeve], length: 100_000, tape, spare_diameter: 50 }, bundle)
  expect bundle.density() >= 80
  expect plan.sleeve == sleeve and plan.wrap.turns == 1_000_000
  expect not plan.spares.wires.is_empty()
}

type Few = Int where 1 <= it <= 3
type Ordinary = Mm where 1 <= it <= 6

// The claims would allow a search that found nothing, and always said "At least 0".
test "the count of spares never stops early, and the sleeve takes no fewer than the gaps" (
  entries: [(Few, Ordinary); 2],
  spare_diameter: Ordinary,
  fill_limit: FillLimit,
  seat: Seat,
) {
  set_time_limit(120s)
  bundle = wires.pack(entries.map(((count, diameter)) => WireRow { id: 0, count, diameter }))
  entered = Job { ..example.branch(), spare_diameter, fill_limit, seat }
  in_gaps = plan_of(Job { ..entered, spare_room: :in_gaps }, bundle).spares
  in_sleeve = plan_of(Job { ..entered, spare_room: :in_sleeve }, bundle).spares
  expect in_gaps.wires.size <= in_sleeve.wires.size
  for found in [in_gaps, in_sleeve] {
    expect (found.stop is :stopped_counting) == (found.wires.size == 300)
  }
}

// Three 6 mm wires are exactly 48% of a 15 mm bore, which has no gap for the third.
test "more may fit only if one more would be under the limit, and not at it" {
  job = Job { ..stocked(), sleeves: [Sleeve { id: 1, name: "S15", bore: 15, wall: 1 }] }
  at_limit = plan_for(Job { ..job, fill_limit: 48 })
  expect at_limit.spares.stop is :no_gap and not at_limit.more_may_fit
  expect plan_for(Job { ..job, fill_limit: 49 }).more_may_fit
}

test "without a sleeve, the grommet sits on the tape, and spares are as when none fits" {
  job = Job { ..stocked(), spare_diameter: 3.9, fill_limit: 30 }
  plan = plan_of(job, Bundle.in_a_row([6, 6]), has_sleeve: false)
  expect plan.sleeve is none and plan.seat_diameter == 12.52 and plan.grommet?.name == "G14"
  expect plan.spares == plan_for(Job { ..job, sleeves: [] }).spares and not plan.more_may_fit
}

test "a grommet that's switched off isn't chosen, and doesn't limit the spares" {
  plan = plan_of(Job { ..stocked(), seat: :on_tape }, Bundle.in_a_row([6, 6]), has_grommet: false)
  expect plan.grommet is none and plan.seat_diameter is none
  expect plan.spares.wires.size == 2 and not plan.grommet_limits_spares
}

fn plan_with_pick(job: Job, picked_sleeve: Int) -> Plan {
  lone = Harness.of(job)
  Plan.of(Settings { ..lone.trunk().settings, picked_sleeve }, lone.lists, Bundle.in_a_row([6, 6]))
}

test "a pick that fits gets the answers that it would as the only sleeve in the list" {
  (job, row) = (example.branch(), each(2..7))
  plan = plan_with_pick(job, job.sleeves[row].id)
  expect plan.sleeve == job.sleeves[row]
  expect plan == plan_for(Job { ..job, sleeves: [job.sleeves[row]] })
}

// The wires fill exactly 32% of a 15 mm bore.
test "a pick that's too narrow for the tape, or at the fill limit, is as when none fits" {
  var job = Job { ..stocked(), fill_limit: 32 }
  job.sleeves.push(Sleeve { id: 3, name: "S15", bore: 15, wall: 1 })
  expect plan_for(job).sleeve?.name == "S17"
  expect plan_with_pick(job, 3) == plan_for(Job { ..job, sleeves: [] })
  expect plan_with_pick(Job { ..job, fill_limit: 33 }, 3).sleeve?.name == "S15"
  expect plan_with_pick(stocked(), 1) == plan_for(Job { ..stocked(), sleeves: [] })
}
