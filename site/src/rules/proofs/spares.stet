// Why more room never gives fewer spares.
part of spares

proof fn places_only_grow(bundle: Bundle, diameter: WireDiameter, less: Mm, more: Mm) {
  require less <= more
  require places(bundle, diameter, less) returns _ and places(bundle, diameter, more) returns _
  claim gaps.is_start_of(places(bundle, diameter, less), places(bundle, diameter, more))

  if less > bundle.diameter {
    spec inside = gaps.find(bundle.wires, diameter, max_spares, wall: bundle.diameter)
    spec taken = with_spares(bundle, inside, diameter)
    gaps.more_room_only_adds_places(taken, diameter, max_spares - inside.size, less, more)
  }
}

proof fn adds_no_fewer(
  bundle: Bundle,
  few: [Point],
  many: [Point],
  wanted: Wanted,
  less: Mm,
  more: Mm,
) {
  require less <= more and gaps.is_start_of(few, many)
  require add_in_turn(bundle, few, wanted, less) returns _
  require add_in_turn(bundle, many, wanted, more) returns _
  claim add_in_turn(bundle, few, wanted, less).wires.size
    <= add_in_turn(bundle, many, wanted, more).wires.size

  spec steps = add_in_turn.given(bundle, many, wanted, more).passes()
  spec last = add_in_turn.given(bundle, few, wanted, less).passes()
  runs_agree(bundle, few, many, wanted, less, more, steps)

  // If the run with less room gets as far as the other, it ends there too.
  if add_in_turn.given(bundle, few, wanted, less).reaches(steps) {
    prove every n in steps + 1..last + 1 {
      not add_in_turn.given(bundle, few, wanted, less).reaches(n)
    }

    prove every n in last + 1..steps + 1 {
      not add_in_turn.given(bundle, few, wanted, less).reaches(n)
    }
  }
}

// Two runs add the same spares until the one with less room stops.
proof fn runs_agree(
  bundle: Bundle,
  few: [Point],
  many: [Point],
  wanted: Wanted,
  less: Mm,
  more: Mm,
  steps: Int,
) {
  require less <= more and gaps.is_start_of(few, many) and steps >= 0
  require add_in_turn(bundle, few, wanted, less) returns _
  require add_in_turn.given(bundle, many, wanted, more).reaches(steps)

  spec spares = add_in_turn.given(bundle, many, wanted, more).after(steps).spares
  claim if add_in_turn.given(bundle, few, wanted, less).reaches(steps) {
    identical(add_in_turn.given(bundle, few, wanted, less).after(steps).spares, spares)
  } else {
    add_in_turn(bundle, few, wanted, less).wires.size <= spares.wires.size
  }

  if steps > 0 { runs_agree(bundle, few, many, wanted, less, more, steps - 1) }
}
