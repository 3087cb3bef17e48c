// Lays a trail out for drawing. The teams stand clockwise on a ring, in the order that the request
// reached them, so a request that goes in a circle is drawn as one. The center is at (0, 0).
import ../../src/trail { Outcome, Referral }

pub const node_radius = 22.0
const half_turn = 3.141592653589793
const lane_width = 26.0  // between arrows that join the same two teams
const clearance = 30.0   // between a team's center and the end of an arrow

pub data Point { x: F64, y: F64 }

// `angle` is where it stands on the ring, in radians.
pub data Node { key team: Text, center: Point, angle: F64 }

// Referrals that repeat one another share an arrow, so it has several `numbers`.
pub data Link { from: Size, to: Size, outcome: Outcome, numbers: List<Int>, is_in_circle: Bool }

// `heading` is the way that the arrow points at its `end`, in degrees.
pub data Arrow { link: Link, path: Text, end: Point, heading: F64, label: Point }

pub data Ring { radius: F64, nodes: List<Node>, arrows: List<Arrow> = [] }

pub fn Point.toward(self, angle: F64, distance: F64) -> Point {
  Point { x: @x + distance * angle.cos(), y: @y + distance * angle.sin() }
}

fn Point.distance_to(self, other: Point) -> F64 { (other.x - @x).hypot(other.y - @y) }
fn Point.angle_to(self, other: Point) -> F64 { (other.y - @y).atan2(other.x - @x) }
pub fn Point.text(self) -> Text { "{@x.to_fixed(1)} {@y.to_fixed(1)}" }

const origin = Point { x: 0.0, y: 0.0 }

pub fn lay_out(referrals: [Referral]) -> Ring {
  teams = teams_in(referrals)
  radius = max(115.0, 16.0 * F64(teams.size))
  var drawn = Ring { radius, nodes: [] }
  for i, team in teams {
    // The first two teams stand on either side of the top.
    angle = half_turn * (F64(2 * i - 1) / F64(teams.size) - 0.5)
    drawn.nodes.push(Node { team, center: origin.toward(angle, radius), angle })
  }

  for link in links_in(referrals, teams) {
    arrow = match link.outcome {
      :assigned => drawn.spoke(link)
      :called => drawn.call(link)
      else => drawn.arc(link)
    }

    drawn.arrows.push(arrow)
  }

  drawn
}

// The highest and lowest y to show. The margins leave room for names, and for the bow of an arrow.
pub fn Ring.vertical_extent(self) -> (F64, F64) {
  var top = -44.0, bottom = 44.0  // A lone team leaves the referee at the edge.
  for (y, margin) in @nodes.map(it => (it.center.y, 72.0)) + @arrows.map(it => (it.label.y, 44.0)) {
    top = min(top, y - margin)
    bottom = max(bottom, y + margin)
  }

  (top, bottom)
}

fn teams_in(referrals: [Referral]) -> List<Text> {
  var teams = List<Text>()
  for referral in referrals {
    if not teams.has(referral.from) { teams.push(referral.from) }
    if not teams.has(referral.to) { teams.push(referral.to) }
  }

  teams
}

fn links_in(referrals: [Referral], teams: [Text]) -> List<Link> {
  var links = Map<(Size, Size, Outcome), Link>()
  for referral in referrals {
    from = teams.find(referral.from) else panic("every team is listed")
    to = teams.find(referral.to) else panic("every team is listed")
    blank = Link { from, to, outcome: referral.outcome, numbers: [], is_in_circle: false }
    edit link = links.get_or_insert((from, to, referral.outcome), blank)
    link.numbers.push(referral.number)
    if referral.is_in_circle { link.is_in_circle = true }
  }

  links.values()
}

// A straight arrow from the referee, who stands in the center.
fn Ring.spoke(self, link: Link) -> Arrow {
  angle = @nodes[link.to].angle
  (start, end) = (origin.toward(angle, node_radius), origin.toward(angle, @radius - clearance))
  label = origin.toward(angle, @radius * 0.45)
  Arrow { link, path: "M {start.text()} L {end.text()}", end, heading: degrees(angle), label }
}

// An arrow to the referee. It bends aside, to leave room for an assignment to the same team.
fn Ring.call(self, link: Link) -> Arrow {
  Node { center, angle, .. } = @nodes[link.from]
  bend = origin.toward(angle, @radius / 2.0).toward(angle + half_turn / 2.0, 2.0 * lane_width)
  start = center.toward(center.angle_to(bend), clearance)
  end = origin.toward(origin.angle_to(bend), clearance)
  Arrow {
    link,
    path: "M {start.text()} Q {bend.text()} {end.text()}",
    end,
    heading: degrees(bend.angle_to(end)),
    label: Point {
      x: (start.x + end.x) / 4.0 + bend.x / 2.0,
      y: (start.y + end.y) / 4.0 + bend.y / 2.0,
    },
  }
}

// Part of the circle that passes through both teams and bows away from the center.
fn Ring.arc(self, link: Link) -> Arrow {
  (from, to) = (@nodes[link.from].center, @nodes[link.to].center)
  middle = Point { x: (from.x + to.x) / 2.0, y: (from.y + to.y) / 2.0 }
  turn = if @is_clockwise(link) { 1.0 } else { -1.0 }
  outward = from.angle_to(to) - turn * half_turn / 2.0

  (half_chord, bow) = (from.distance_to(middle), @bow(link, origin.distance_to(middle)))
  radius = (half_chord * half_chord + bow * bow) / (2.0 * bow)
  center = middle.toward(outward, bow - radius)
  half_sweep = 2.0 * bow.atan2(half_chord) - clearance / radius

  start = center.toward(outward - turn * half_sweep, radius)
  end = center.toward(outward + turn * half_sweep, radius)
  flags = "{if half_sweep > half_turn / 2.0 { 1 } else { 0 }} {if turn > 0.0 { 1 } else { 0 }}"
  Arrow {
    link,
    path: "M {start.text()} A {radius.to_fixed(1)} {radius.to_fixed(1)} 0 {flags} {end.text()}",
    end,
    heading: degrees(outward + turn * (half_sweep + half_turn / 2.0)),
    // Off center, so that the referee's arrow doesn't run through it.
    label: center.toward(outward - turn * half_sweep * 0.3, radius),
  }
}

fn Ring.places_ahead(self, link: Link) -> Int { (Int(link.to) - link.from).floor_mod(@nodes.size) }

fn Ring.is_clockwise(self, link: Link) -> Bool { 2 * @places_ahead(link) <= @nodes.size }

// How far an arrow bows out from a straight line, whose middle is `distance` from the center.
// Neighbors are joined along the ring, and others across it but clear of the referee.
fn Ring.bow(self, link: Link, distance: F64) -> F64 {
  are_neighbors = @places_ahead(link) == 1 or @places_ahead(link) == @nodes.size - 1
  least = if are_neighbors { @radius - distance } else { max(16.0, 56.0 - distance) }
  least + lane_width * F64(@arrows.count(earlier => @side_of(earlier.link) == @side_of(link)))
}

// Links with the same side would be drawn on top of each other.
fn Ring.side_of(self, link: Link) -> (Size, Size) {
  if @is_clockwise(link) { (link.from, link.to) } else { (link.to, link.from) }
}

fn degrees(angle: F64) -> F64 { angle * 180.0 / half_turn }
