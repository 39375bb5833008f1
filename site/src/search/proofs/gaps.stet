part of gaps

proof fn takes_the_same_places(start: Search, count: Int, less: Mm, more: Mm) {
  require less <= more
  require take_places(start, count, less) returns _ and take_places(start, count, more) returns _
  claim is_start_of(take_places(start, count, less), take_places(start, count, more))

  spec steps = take_places.given(start, count, more).passes()
  searches_agree(start, count, less, more, steps)

  // If the run with less room gets as far as the other, it ends there too.
  if take_places.given(start, count, less).reaches(steps) {
    spec last = take_places.given(start, count, less).passes()
    prove every n in steps + 1..last + 1 { not take_places.given(start, count, less).reaches(n) }
    prove every n in last + 1..steps + 1 { not take_places.given(start, count, less).reaches(n) }
  }
}

// Two searches take the same steps until the one with less room stops. The other then only adds to
// what they've found.
proof fn searches_agree(start: Search, count: Int, less: Mm, more: Mm, steps: Int) {
  require less <= more and steps >= 0
  require take_places(start, count, less) returns _
  require take_places.given(start, count, more).reaches(steps)

  spec search = take_places.given(start, count, more).after(steps).search
  spec centers = take_places.given(start, count, more).after(steps).centers
  claim if take_places.given(start, count, less).reaches(steps) {
    identical(take_places.given(start, count, less).after(steps).search, search)
      and identical(take_places.given(start, count, less).after(steps).centers, centers)
  } else {
    is_start_of(take_places(start, count, less), centers)
  }

  if steps > 0 { searches_agree(start, count, less, more, steps - 1) }
}
