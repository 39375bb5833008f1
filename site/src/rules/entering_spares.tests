import ./branch { Seat }
import ./plan { plan_of }
import ./units { Mm }
import ../example

// Returns her plan and its advice, as the page would.
fn advise(rows: [WireRow], settings: Settings, lists: SizeLists) -> (Plan, Advice) {
  plan = plan_of(settings, lists, wires.pack(rows))
  (plan, advice(plan, settings, Packings()))
}

// Her only sleeve and grommet are `slack` wider than the taped bundle.
fn snug(rows: [WireRow], slack: Mm) -> SizeLists {
  taped = wires.pack(rows).diameter + 0.52
  SizeLists {
    sleeves: [Sleeve { id: 1, name: "S", bore: taped + slack, wall: 0 }],
    grommets: [Grommet { id: 1, name: "G", smallest: taped, largest: taped + slack }],
  }
}

test "she's warned of just the parts that are lost when she adds a row of the spares" {
  set_time_limit(120s)
  var warnings = 0
  seat = each(Seat.on_sleeve, Seat.on_tape)
  settings = Settings { ..example.settings, fill_limit: 100, seat, spare_diameter: 1.7 }
  for count in 2..=12 {
    row = WireRow { id: 1, diameter: 4.1, count }
    lists = snug([row], 0.05)
    (plan, said) = advise([row], settings, lists)
    spares = WireRow { id: 2, diameter: 1.7, count: plan.spares.wires.size }
    (after, _) = advise([row, spares], settings, lists)
    lost_sleeve = if after.sizing.sleeve is none { plan.sizing.sleeve } else { none }
    lost_grommet = if after.sizing.grommet is none and seat is :on_tape {
      plan.sizing.grommet
    } else {
      none
    }

    if lost_sleeve is none and lost_grommet is none {
      expect said is not :warning(_, _)
    } else {
      expect said == :warning(lost_sleeve, lost_grommet)
      warnings += 1
    }
  }

  expect 0 < warnings < 11
}

test "spares are tried up to 500 wires, and not over that" {
  set_time_limit(120s)
  (count, is_tried) = each((200, true), (201, false))
  settings = Settings { ..example.settings, spare_diameter: 0.1 }
  plan = plan_of(settings, example.lists, wires.pack([WireRow { id: 1, diameter: 1, count }]))
  expect plan.spares.wires.size == 300
  expect (rows_to_try(plan, settings) is not none) == is_tried
}

// Three 6 mm wires are exactly 48% of a 15 mm bore, which has no gap for the third.
test "more may fit only if one more would be under the limit of a sleeve that's in use" {
  pair = WireRow { id: 1, diameter: 6, count: 2 }
  lists = SizeLists { ..example.lists, sleeves: [Sleeve { id: 1, name: "S15", bore: 15, wall: 1 }] }
  under = Settings { ..example.settings, spare_diameter: 6, fill_limit: 49 }
  expect advise([pair], under, lists).1 is :more_may_fit
  expect advise([pair], Settings { ..under, has_sleeve: false }, lists).1 is :nothing

  (at_limit, said) = advise([pair], Settings { ..under, fill_limit: 48 }, lists)
  expect at_limit.spares.stop is :no_gap and said is :nothing
}
