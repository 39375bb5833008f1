import ./branch { Seat }
import ./harness { Harness }
import ./job { Job }
import ./units { Mm }
import ../example

// Returns her plan and its advice, as the page would.
fn advise(job: Job) -> (Plan, Advice) {
  lone = Harness.of(job)
  plan = Plan.of(lone.trunk().settings, lone.lists, wires.pack(job.wires))
  (plan, advice(plan, lone.trunk().settings, Packings()))
}

// Her only sleeve and grommet are `slack` wider than the taped bundle.
fn snug(rows: List<WireRow>, slack: Mm, spare_diameter: WireDiameter, seat: Seat) -> Job {
  taped = wires.pack(rows).diameter + 0.52
  Job {
    wires: rows,
    sleeves: [Sleeve { id: 1, name: "S", bore: taped + slack, wall: 0 }],
    grommets: [Grommet { id: 1, name: "G", smallest: taped, largest: taped + slack }],
    fill_limit: 100,
    seat,
    spare_diameter,
  }
}

test "she's warned of just the parts that are lost when she adds a row of the spares" {
  set_time_limit(120s)
  var warnings = 0
  seat = each(Seat.on_sleeve, Seat.on_tape)
  for count in 2..=12 {
    job = snug([WireRow { id: 1, diameter: 4.1, count }], 0.05, 1.7, seat)
    (plan, said) = advise(job)
    spares = WireRow { id: 2, diameter: 1.7, count: plan.spares.wires.size }
    (after, _) = advise(Job { ..job, wires: job.wires + [spares] })
    lost_sleeve = if after.sleeve is none { plan.sleeve } else { none }
    lost_grommet = if after.grommet is none and seat is :on_tape { plan.grommet } else { none }
    if lost_sleeve is none and lost_grommet is none {
      expect said is not :warning(_, _)
    } else {
      expect said == :warning(lost_sleeve, lost_grommet)
      warnings += 1
    }
  }

  expect 0 < warnings < 11
}

test "spares are tried up to 500 wires, and not over that" {
  set_time_limit(120s)
  (count, is_tried) = each((200, true), (201, false))
  rows: List<WireRow> = [WireRow { id: 1, diameter: 1, count }]
  lone = Harness.of(Job { ..example.branch(), spare_diameter: 0.1, wires: rows })
  plan = Plan.of(lone.trunk().settings, lone.lists, wires.pack(rows))
  expect plan.spares.wires.size == 300
  expect (rows_to_try(plan, lone.trunk().settings) is not none) == is_tried
}
