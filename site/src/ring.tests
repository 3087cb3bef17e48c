import ../../src/trail { Act }

fn trail_of(hops: [(Text, Text, Outcome)]) -> List<Referral> {
  made = Act { person: "", time: Moment.epoch(), reason: none }
  List.filled_by(hops.size, i => Referral {
    number: i + 1,
    from: hops[i].0,
    to: hops[i].1,
    outcome: hops[i].2,
    made,
  })
}

test "there and back again is drawn as the two halves of the ring" {
  drawn = lay_out(trail_of([("a", "b", :accepted), ("b", "a", :circled)]))

  // Each end is 30 along a ring of radius 115, which is at 115 × (cos, sin)(30 / 115).
  expect drawn.arrows.map(it => it.path) == [
    "M -111.1 -29.7 A 115.0 115.0 0 0 1 111.1 -29.7",
    "M 111.1 29.7 A 115.0 115.0 0 0 1 -111.1 29.7",
  ]
}

test "a call points at the referee, clear of an assignment to the same team" {
  drawn = lay_out(trail_of([("a", "a", :called), ("a", "a", :assigned)]))
  [call, assignment] = drawn.arrows else panic("each has an arrow")
  expect call.end.toward(call.heading * half_turn / 180.0, clearance).distance_to(origin) < 1.0
  expect call.label.distance_to(assignment.label) > 22.0  // Each label is that wide.
  expect drawn.vertical_extent().0 < -node_radius
}

test "offers that repeat one another share an arrow" {
  drawn = lay_out(trail_of([("a", "b", :withdrawn), ("a", "b", :withdrawn), ("a", "b", :waiting)]))
  expect drawn.arrows.map(it => it.link.numbers.size) == [2, 1]
}

type Team = Int where 0 <= it < 7

test "each arrow points at its own team, and has its own path" (hops: List<(Team, Team, Bool)>) {
  real = hops.filter(hop => hop.0 != hop.1)
  drawn = lay_out(
    trail_of(
      real.map(
        hop => ("{hop.0}", "{hop.1}", if hop.2 { Outcome.accepted } else { Outcome.declined })
      )
    )
  )
  expect Set.of(drawn.arrows.map(it => it.path)).size == drawn.arrows.size
  for arrow in drawn.arrows {
    ahead = arrow.end.toward(arrow.heading * half_turn / 180.0, clearance)
    expect ahead.distance_to(drawn.nodes[arrow.link.to].center) < node_radius / 2.0
  }
}
