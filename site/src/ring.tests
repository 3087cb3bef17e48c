import ../../src/trail { Act, Outcome }

const arrow_gap = 30.0  // from an arrow's end to its team's center

fn trail_of(hops: [(Text, Text, Outcome)]) -> List<Referral> {
  made = Act { person: "", time: Moment.epoch(), reason: none }
  List.filled_by(hops.size, i => Referral {
    number: i + 1,
    from: hops[i].0,
    to: hops[i].1,
    outcome: hops[i].2,
    made,
  })
}

test "there and back again is drawn as the two halves of the ring" {
  drawn = lay_out(trail_of([("a", "b", :accepted), ("b", "a", :circled)]))

  // Each end is 30 along a ring of radius 115, which is at 115 × (cos, sin)(30 / 115).
  expect drawn.arrows.map(it => it.path) == [
    "M -111.1 -29.7 A 115.0 115.0 0 0 1 111.1 -29.7",
    "M 111.1 29.7 A 115.0 115.0 0 0 1 -111.1 29.7",
  ]
}

test "a call points at the referee, clear of an assignment to the same team" {
  drawn = lay_out(trail_of([("a", "a", :called), ("a", "a", :assigned)]))
  [call, assignment] = drawn.arrows else panic("each has an arrow")
  expect call.end.toward(call.heading * half_turn / 180.0, arrow_gap).distance_to(origin) < 1.0
  expect call.label.distance_to(assignment.label) > 22.0  // Each label is that wide.
  expect drawn.panel().y < -node_radius
}

test "offers that repeat one another share an arrow" {
  drawn = lay_out(trail_of([("a", "b", :withdrawn), ("a", "b", :withdrawn), ("a", "b", :waiting)]))
  expect drawn.arrows.map(it => it.link.numbers.size) == [2, 1]
}

type Team = Int where 0 <= it < 7

test "each arrow points at its own team, and has its own path" (hops: List<(Team, Team, Bool)>) {
  real = hops.filter(hop => hop.0 != hop.1)
  drawn = lay_out(
    trail_of(
      real.map(
        hop => ("{hop.0}", "{hop.1}", if hop.2 { Outcome.accepted } else { Outcome.declined })
      )
    )
  )
  expect Set.of(drawn.arrows.map(it => it.path)).size == drawn.arrows.size
  for arrow in drawn.arrows {
    ahead = arrow.end.toward(arrow.heading * half_turn / 180.0, arrow_gap)
    expect ahead.distance_to(drawn.nodes[arrow.link.to].center) < node_radius / 2.0
  }
}

// ## What's drawn over what
// These go by an arrow's `path`, as a browser does, and by the sizes in style.css.

const team_reach = 27.0  // with the holder's halo
const number_reach = 11.0

// Points along a path, a few pixels apart.
fn points_on(path: Str) -> List<Point> {
  numbers = path.words().list().filter_map(it => it.to_float())
  start = Point { x: numbers[0], y: numbers[1] }
  end = Point { x: numbers[numbers.size - 2], y: numbers[numbers.size - 1] }
  shares = List.filled_by(101, i => F64(i) / 100.0)
  if path.contains("L") { return shares.map(it => between(start, end, it)) }
  if path.contains("Q") {
    bend = Point { x: numbers[2], y: numbers[3] }
    return shares.map(it => between(between(start, bend, it), between(bend, end, it), it))
  }

  half_chord = start.distance_to(end) / 2.0
  (radius, turn) = (max(numbers[2], half_chord), if numbers[6] == 1.0 { 1.0 } else { -1.0 })
  shortest = (half_chord / radius).asin()
  half_sweep = if numbers[5] == 1.0 { half_turn - shortest } else { shortest }
  center = between(start, end, 0.5)
    .toward(start.angle_to(end) + turn * half_turn / 2.0, radius * half_sweep.cos())
  shares.map(it => center.toward(center.angle_to(start) + turn * 2.0 * half_sweep * it, radius))
}

fn between(a: Point, b: Point, share: F64) -> Point {
  Point { x: a.x + (b.x - a.x) * share, y: a.y + (b.y - a.y) * share }
}

fn gap(arrow: Arrow, center: Point) -> F64 {
  points_on(arrow.path).map(it => it.distance_to(center)).min() else panic("it has points")
}

test "among twelve teams, a hand-over's arrow is clear of the team that declined" {
  drawn = lay_out(trail_of([
    ("Facilities", "Payroll", :declined),
    ("Facilities", "Computing", :declined),
    ("Facilities", "Legal", :declined),
    ("Facilities", "Travel", :accepted),
    ("Travel", "Security", :declined),
    ("Travel", "Library", :accepted),
    ("Library", "Catering", :declined),
    ("Library", "Post", :declined),
    ("Library", "Training", :declined),
    ("Library", "Press", :declined),
    ("Library", "Stores", :accepted),
  ]))
  (number, team) = each((2, "Payroll"), (6, "Security"), (8, "Catering"))
  node = drawn.nodes.first_where(it => it.team == team) else panic("it's drawn")
  expect gap(drawn.arrows[number - 1], node.center) > team_reach
  expect drawn.arrows.all(it => it.label.distance_to(node.center) > team_reach + number_reach)
}

fn touches(area: Area, point: Point, reach: F64) -> Bool {
  area.x - reach <= point.x <= area.x + area.width + reach
    and area.y - reach <= point.y <= area.y + area.height + reach
}

fn expect_clear(drawn: Ring) {
  (panel, lines) = (drawn.panel(), drawn.nodes.flat_map(node => node.name.map(it => it.area)))
  for arrow in drawn.arrows {
    for point in points_on(arrow.path) {
      expect touches(panel, point, -number_reach)
      expect not lines.any(line => touches(line, point, number_reach))
    }

    if arrow.link.outcome is not :called | :assigned {
      expect gap(arrow, origin) > node_radius + number_reach
    }

    for i, node in drawn.nodes {
      expect arrow.label.distance_to(node.center) > team_reach + number_reach
      if i == arrow.link.from or i == arrow.link.to { continue }
      expect gap(arrow, node.center) > team_reach + 1.5              // Half of the thickest line.
      expect arrow.end.distance_to(node.center) > team_reach + 11.0  // Its head.
    }
  }
}

// Each team hands the request to the next, which gives them their places on the ring.
fn round_of(count: Int) -> List<(Text, Text, Outcome)> {
  List.filled_by(count - 1, i => (Text("{i}"), Text("{i + 1}"), Outcome.accepted))
}

const offer_outcomes = Outcome.all.filter(it => it is not :called | :assigned)

test "with up to twelve teams, no arrow touches a third, and none covers a number" {
  count = each(2..=12)
  (from, to) = (Text("{each(0, count - 1)}"), Text("{each(0..count)}"))
  var hops = round_of(count)
  hops.extend([(copy to, copy to, :called), (copy from, copy to, :assigned)])
  expect_clear(lay_out(trail_of(hops)))
  if from == to { return }

  // That's more arrows between two teams than any trail can have.
  for outcome in offer_outcomes {
    for hop in [(copy from, copy to, outcome), (copy to, copy from, outcome)] {
      hops.push(hop)
      expect_clear(lay_out(trail_of(hops)))
    }
  }
}

type Place = Int where 0 <= it < 12

test "nor in any other trail of up to twelve teams" (hops: List<(Place, Place, Outcome)>) {
  real = hops.filter(hop => hop.0 != hop.1 or hop.2 is :called | :assigned)
  expect_clear(lay_out(trail_of(real.map(hop => (Text("{hop.0}"), Text("{hop.1}"), hop.2)))))
}

test "however long the names, each is clear of the arrows and of every other" {
  (count, filler) =
    (each(2..=12), each("W", "i", "😀", "w ", "WWWW-", "😀😀😀😀 ", "WWWWWWWWWWWWW i "))
  names = List.filled_by(count, i => Text("{i.hex(1)}{filler.repeat(30)}".first_chars(30)))
  drawn = lay_out(
    trail_of(
      List.filled_by(count, i => (copy names[i], copy names[(i + 1) % count], Outcome.accepted))
    )
  )
  expect_clear(drawn)
  lines = drawn.nodes.flat_map(node => node.name.map(it => it.area))
  for i, line in lines {
    expect not drawn.nodes.any(node => touches(line, node.center, node_radius))
    expect lines[..i].all(other => {
      both = line.joined(other)
      both.width > line.width + other.width or both.height > line.height + other.height - 0.01
    })
  }
}

test "a trail of far more teams is still drawn" {
  var hops = round_of(100)
  for to in 2..100 {
    for outcome in [Outcome.withdrawn, Outcome.lapsed] { hops.push(("0", "{to}", outcome)) }
  }

  expect lay_out(trail_of(hops)).arrows.size == hops.size
}
