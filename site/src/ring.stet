// Lays a trail out for drawing. The teams stand clockwise on a ring, in the order that the request
// reached them, so a request that goes in a circle is drawn as one. The center is at (0, 0).
// No arrow leaves the ring, so that none can run into a third team.
import ../../src/trail { Outcome, Referral }

pub const node_radius = 22.0
pub const label_radius = 11.0
const half_turn = 3.141592653589793
const lane_width = 26.0      // between arrows that join the same two teams
const clearance = 30.0       // between a team's center and the end of an arrow
const innermost_lane = 44.0  // from the center, which leaves room for the referee
const passing_room = 70.0    // between the ring and an arrow that cuts across it

pub data Point { x: F64, y: F64 }

// `angle` is where it stands on the ring, in radians.
pub data Node { key team: Text, center: Point, angle: F64 }

// Referrals that repeat one another share an arrow, so it has several `numbers`.
pub data Link { from: Size, to: Size, outcome: Outcome, numbers: List<Int>, is_in_circle: Bool }

// `heading` is the way that the arrow points at its `end`, in degrees.
pub data Arrow { link: Link, path: Text, end: Point, heading: F64, label: Point }

pub data Ring { radius: F64, nodes: List<Node>, arrows: List<Arrow> = [] }

pub fn Point.toward(self, angle: F64, distance: F64) -> Point {
  Point { x: @x + distance * angle.cos(), y: @y + distance * angle.sin() }
}

fn Point.distance_to(self, other: Point) -> F64 { (other.x - @x).hypot(other.y - @y) }
fn Point.angle_to(self, other: Point) -> F64 { (other.y - @y).atan2(other.x - @x) }
pub fn Point.text(self) -> Text { "{@x.to_fixed(1)} {@y.to_fixed(1)}" }

const origin = Point { x: 0.0, y: 0.0 }

pub fn lay_out(referrals: [Referral]) -> Ring {
  teams = teams_in(referrals)
  links = links_in(referrals, teams)
  radius = radius_for(teams.size, links)
  var drawn = Ring { radius, nodes: [] }
  for i, team in teams {
    // The first two teams stand on either side of the top.
    angle = half_turn * (F64(2 * i - 1) / F64(teams.size) - 0.5)
    drawn.nodes.push(Node { team, center: origin.toward(angle, radius), angle })
  }

  for link in links {
    arrow = match link.outcome {
      :assigned => drawn.spoke(link)
      :called => drawn.call(link)
      else => drawn.arc(link, links)
    }

    drawn.arrows.push(arrow)
  }

  drawn
}

// The ring grows with its teams, and with the lanes that have to fit inside it.
fn radius_for(count: Int, links: [Link]) -> F64 {
  var radius = max(115.0, 16.0 * F64(count))
  for link in links {
    if link.side(count) is none { continue }
    margin = if link.joins_neighbors(count) { 0.0 } else { passing_room }
    radius = max(radius, link.room_for_lanes(links, count) + margin)
  }

  radius
}

// The highest and lowest y to show. The margins leave room for names, and for the bow of an arrow.
pub fn Ring.vertical_extent(self) -> (F64, F64) {
  var top = -44.0, bottom = 44.0  // A lone team leaves the referee at the edge.
  for (y, margin) in @nodes.map(it => (it.center.y, 72.0)) + @arrows.map(it => (it.label.y, 44.0)) {
    top = min(top, y - margin)
    bottom = max(bottom, y + margin)
  }

  (top, bottom)
}

fn teams_in(referrals: [Referral]) -> List<Text> {
  var teams = List<Text>()
  for referral in referrals {
    if not teams.has(referral.from) { teams.push(referral.from) }
    if not teams.has(referral.to) { teams.push(referral.to) }
  }

  teams
}

fn links_in(referrals: [Referral], teams: [Text]) -> List<Link> {
  var links = Map<(Size, Size, Outcome), Link>()
  for referral in referrals {
    from = teams.find(referral.from) else panic("every team is listed")
    to = teams.find(referral.to) else panic("every team is listed")
    blank = Link { from, to, outcome: referral.outcome, numbers: [], is_in_circle: false }
    edit link = links.get_or_insert((from, to, referral.outcome), blank)
    link.numbers.push(referral.number)
    if referral.is_in_circle { link.is_in_circle = true }
  }

  links.values()
}

// A straight arrow from the referee, who stands in the center.
fn Ring.spoke(self, link: Link) -> Arrow {
  angle = @nodes[link.to].angle
  (start, end) = (origin.toward(angle, node_radius), origin.toward(angle, @radius - clearance))
  label = @free_spot([0.45, 0.62, 0.32].map(share => origin.toward(angle, @radius * share)))
  Arrow { link, path: "M {start.text()} L {end.text()}", end, heading: degrees(angle), label }
}

// An arrow to the referee. It bends aside, to leave room for an assignment to the same team.
fn Ring.call(self, link: Link) -> Arrow {
  Node { center, angle, .. } = @nodes[link.from]
  bend = origin.toward(angle, @radius / 2.0).toward(angle + half_turn / 2.0, 2.0 * lane_width)
  start = center.toward(center.angle_to(bend), clearance)
  end = origin.toward(origin.angle_to(bend), clearance)
  Arrow {
    link,
    path: "M {start.text()} Q {bend.text()} {end.text()}",
    end,
    heading: degrees(bend.angle_to(end)),
    label: Point {
      x: (start.x + end.x) / 4.0 + bend.x / 2.0,
      y: (start.y + end.y) / 4.0 + bend.y / 2.0,
    },
  }
}

// Part of a circle that passes through both teams.
fn Ring.arc(self, link: Link, links: [Link]) -> Arrow {
  (from, to) = (@nodes[link.from].center, @nodes[link.to].center)
  middle = Point { x: (from.x + to.x) / 2.0, y: (from.y + to.y) / 2.0 }
  bow_out = @bow(link, origin.distance_to(middle), links)
  turn = if link.is_clockwise(@nodes.size) == (bow_out > 0.0) { 1.0 } else { -1.0 }
  outward = from.angle_to(to) - turn * half_turn / 2.0

  (half_chord, bow) = (from.distance_to(middle), bow_out.abs())
  radius = (half_chord * half_chord + bow * bow) / (2.0 * bow)
  center = middle.toward(outward, bow - radius)
  half_sweep = 2.0 * bow.atan2(half_chord) - clearance / radius

  start = center.toward(outward - turn * half_sweep, radius)
  end = center.toward(outward + turn * half_sweep, radius)
  flags = "{if half_sweep > half_turn / 2.0 { 1 } else { 0 }} {if turn > 0.0 { 1 } else { 0 }}"
  Arrow {
    link,
    path: "M {start.text()} A {radius.to_fixed(1)} {radius.to_fixed(1)} 0 {flags} {end.text()}",
    end,
    heading: degrees(outward + turn * (half_sweep + half_turn / 2.0)),
    // Off center, so that the referee's arrow doesn't run through it.
    label: @free_spot(
      [-0.3, 0.3, 0.0, -0.6, 0.6].map(
        share => center.toward(outward + turn * half_sweep * share, radius)
      )
    ),
  }
}

// How far an arrow bows out from a straight line, whose middle is `distance` from the center. It's
// negative if it bows in. Neighbors are joined along the ring, and others across it. Each further
// arrow between the same two teams takes a lane inside the last.
fn Ring.bow(self, link: Link, distance: F64, links: [Link]) -> F64 {
  count = @nodes.size
  first = if link.joins_neighbors(count) {
    @radius
  } else {
    max(0.8 * distance, link.room_for_lanes(links, count))
  }

  lane = @arrows.count(earlier => earlier.link.side(count) == link.side(count))
  bow = first - lane_width * F64(lane) - distance
  if bow.abs() < 1.0 { 1.0 } else { bow }  // No circle is quite straight.
}

// The first of these places for a number that no team or earlier number has taken, if there is one.
fn Ring.free_spot(self, spots: [Point]) -> Point {
  spots.first_where(spot => {
    @arrows.all(it => it.label.distance_to(spot) > 2.0 * label_radius + 2.0)
      and @nodes.all(it => it.center.distance_to(spot) > clearance + label_radius)
  }) else spots[0]
}

// In these, `count` is the number of teams.
fn Link.places_ahead(self, count: Int) -> Int { (Int(@to) - @from).floor_mod(count) }

fn Link.is_clockwise(self, count: Int) -> Bool { 2 * @places_ahead(count) <= count }

fn Link.joins_neighbors(self, count: Int) -> Bool {
  @places_ahead(count) == 1 or @places_ahead(count) == count - 1
}

// Links with the same side would be drawn on top of each other. The referee's have none.
fn Link.side(self, count: Int) -> (Size, Size)? {
  if @outcome is :assigned | :called { return none }
  if @is_clockwise(count) { (@from, @to) } else { (@to, @from) }
}

// How far from the center the first lane on its side has to be, for the last to miss the referee.
fn Link.room_for_lanes(self, links: [Link], count: Int) -> F64 {
  innermost_lane + lane_width * F64(links.count(it => it.side(count) == @side(count)) - 1)
}

fn degrees(angle: F64) -> F64 { angle * 180.0 / half_turn }
