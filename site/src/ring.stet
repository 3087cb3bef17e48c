// Lays a trail out for drawing. The teams stand clockwise on a ring, in the order that the request
// reached them, so a request that goes in a circle is drawn as one. The center is at (0, 0).
// No arrow leaves the ring, so that none can run into a third team.
import ../../src/trail { Outcome, Referral }
import ./name_lines { lines_of, width_of }

pub const node_radius = 22.0
pub const label_radius = 11.0
const line_height = 16.0
const half_turn = 3.141592653589793
const lane_width = 26.0      // between arrows that join the same two teams
const clearance = 30.0       // between a team's center and the end of an arrow
const innermost_lane = 44.0  // from the center, which leaves room for the referee
const passing_room = 70.0    // between the ring and an arrow that cuts across it

pub data Point { x: F64, y: F64 }

// `x` and `y` are its top left corner.
pub data Area { x: F64, y: F64, width: F64, height: F64 }

pub data NameLine { text: Text, area: Area }

// `angle` is where it stands on the ring, in radians.
pub data Node { key team: Text, center: Point, angle: F64, name: List<NameLine> }

// Referrals that repeat one another share an arrow, so it has several `numbers`.
pub data Link { from: Size, to: Size, outcome: Outcome, numbers: List<Int>, is_in_circle: Bool }

// `heading` is the way that the arrow points at its `end`, in degrees.
pub data Arrow { link: Link, path: Text, middle: Point, end: Point, heading: F64, label: Point }

pub data Ring { radius: F64, nodes: List<Node>, arrows: List<Arrow> = [] }

pub fn Point.toward(self, angle: F64, distance: F64) -> Point {
  Point { x: @x + distance * angle.cos(), y: @y + distance * angle.sin() }
}

fn Point.distance_to(self, other: Point) -> F64 { (other.x - @x).hypot(other.y - @y) }
fn Point.angle_to(self, other: Point) -> F64 { (other.y - @y).atan2(other.x - @x) }
pub fn Point.text(self) -> Text { "{@x.to_fixed(1)} {@y.to_fixed(1)}" }

fn Area.around(center: Point, reach: F64) -> Area {
  Area { x: center.x - reach, y: center.y - reach, width: 2.0 * reach, height: 2.0 * reach }
}

// The smallest area that has both.
fn Area.joined(self, other: Area) -> Area {
  (x, y) = (min(@x, other.x), min(@y, other.y))
  right = max(@x + @width, other.x + other.width)
  bottom = max(@y + @height, other.y + other.height)
  Area { x, y, width: right - x, height: bottom - y }
}

const origin = Point { x: 0.0, y: 0.0 }

pub fn lay_out(referrals: [Referral]) -> Ring {
  teams = teams_in(referrals)
  links = links_in(referrals, teams)
  radius = radius_for(teams, links)
  var drawn = Ring { radius, nodes: [] }
  for i, team in teams {
    // The first two teams stand on either side of the top.
    angle = half_turn * (F64(2 * i - 1) / F64(teams.size) - 0.5)
    drawn.nodes.push(Node {
      team,
      center: origin.toward(angle, radius),
      angle,
      name: place_name(team, angle, radius),
    })
  }

  for link in links {
    arrow = match link.outcome {
      :assigned => drawn.spoke(link)
      :called => drawn.call(link)
      else => drawn.arc(link, links)
    }

    drawn.arrows.push(arrow)
  }

  drawn
}

// The ring grows with its teams, with tall names, and with the lanes that have to fit inside it.
fn radius_for(teams: [Text], links: [Link]) -> F64 {
  (count, tallest) = (teams.size, teams.map(it => lines_of(it).size).max() else 0)
  var radius = max(115.0, F64(count) * max(16.0, 5.5 * F64(tallest)))
  for link in links {
    if link.side(count) is none { continue }
    margin = if link.joins_neighbors(count) { 0.0 } else { passing_room }
    radius = max(radius, link.room_for_lanes(links, count) + margin)
  }

  radius
}

// A name grows away from the ring, from a corner beside its team, so no arrow can reach it.
fn place_name(name: Str, angle: F64, radius: F64) -> List<NameLine> {
  lines = lines_of(name)
  corner = origin.toward(angle, radius + node_radius + 10.0)
  top = corner.y - line_height * F64(lines.size) * share_before(angle.sin())
  List.filled_by(lines.size, i => {
    width = width_of(lines[i])
    x = corner.x - width * share_before(angle.cos())
    NameLine {
      text: lines[i],
      area: Area { x, y: top + line_height * F64(i), width, height: line_height },
    }
  })
}

// How much of a name is left of its corner, or above it, if this is the way out of the ring.
fn share_before(outward: F64) -> F64 {
  if outward > 0.01 { 0.0 } else if outward < -0.01 { 1.0 } else { 0.5 }
}

// What to show. It has all that's drawn, and is never so narrow that a small trail looks huge.
pub fn Ring.panel(self) -> Area {
  var all = Area { x: -@radius, y: -node_radius, width: 2.0 * @radius, height: 2.0 * node_radius }
  for arrow in @arrows { all = all.joined(Area.around(arrow.middle, label_radius)) }
  for node in @nodes {
    all = all.joined(Area.around(node.center, node_radius))
    for line in node.name { all = all.joined(line.area) }
  }

  (width, height) = (max(490.0, all.width + 24.0), all.height + 48.0)
  Area { x: all.x - (width - all.width) / 2.0, y: all.y - 24.0, width, height }
}

fn teams_in(referrals: [Referral]) -> List<Text> {
  var teams = List<Text>()
  for referral in referrals {
    if not teams.has(referral.from) { teams.push(referral.from) }
    if not teams.has(referral.to) { teams.push(referral.to) }
  }

  teams
}

fn links_in(referrals: [Referral], teams: [Text]) -> List<Link> {
  var links = Map<(Size, Size, Outcome), Link>()
  for referral in referrals {
    from = teams.find(referral.from) else panic("every team is listed")
    to = teams.find(referral.to) else panic("every team is listed")
    blank = Link { from, to, outcome: referral.outcome, numbers: [], is_in_circle: false }
    edit link = links.get_or_insert((from, to, referral.outcome), blank)
    link.numbers.push(referral.number)
    if referral.is_in_circle { link.is_in_circle = true }
  }

  links.values()
}

// A straight arrow from the referee, who stands in the center.
fn Ring.spoke(self, link: Link) -> Arrow {
  angle = @nodes[link.to].angle
  (start, end) = (origin.toward(angle, node_radius), origin.toward(angle, @radius - clearance))
  label = @free_spot([0.45, 0.62, 0.32].map(share => origin.toward(angle, @radius * share)))
  Arrow {
    link,
    path: "M {start.text()} L {end.text()}",
    middle: label,
    end,
    heading: degrees(angle),
    label,
  }
}

// An arrow to the referee. It bends aside, to leave room for an assignment to the same team.
fn Ring.call(self, link: Link) -> Arrow {
  Node { center, angle, .. } = @nodes[link.from]
  bend = origin.toward(angle, @radius / 2.0).toward(angle + half_turn / 2.0, 2.0 * lane_width)
  start = center.toward(center.angle_to(bend), clearance)
  end = origin.toward(origin.angle_to(bend), clearance)
  middle = Point {
    x: (start.x + end.x) / 4.0 + bend.x / 2.0,
    y: (start.y + end.y) / 4.0 + bend.y / 2.0,
  }

  Arrow {
    link,
    path: "M {start.text()} Q {bend.text()} {end.text()}",
    middle,
    end,
    heading: degrees(bend.angle_to(end)),
    label: middle,
  }
}

// Part of a circle that passes through both teams.
fn Ring.arc(self, link: Link, links: [Link]) -> Arrow {
  (from, to) = (@nodes[link.from].center, @nodes[link.to].center)
  middle = Point { x: (from.x + to.x) / 2.0, y: (from.y + to.y) / 2.0 }
  bow_out = @bow(link, origin.distance_to(middle), links)
  turn = if link.is_clockwise(@nodes.size) == (bow_out > 0.0) { 1.0 } else { -1.0 }
  outward = from.angle_to(to) - turn * half_turn / 2.0

  (half_chord, bow) = (from.distance_to(middle), bow_out.abs())
  radius = (half_chord * half_chord + bow * bow) / (2.0 * bow)
  center = middle.toward(outward, bow - radius)
  half_sweep = 2.0 * bow.atan2(half_chord) - clearance / radius

  start = center.toward(outward - turn * half_sweep, radius)
  end = center.toward(outward + turn * half_sweep, radius)
  flags = "{if half_sweep > half_turn / 2.0 { 1 } else { 0 }} {if turn > 0.0 { 1 } else { 0 }}"
  Arrow {
    link,
    path: "M {start.text()} A {radius.to_fixed(1)} {radius.to_fixed(1)} 0 {flags} {end.text()}",
    middle: center.toward(outward, radius),
    end,
    heading: degrees(outward + turn * (half_sweep + half_turn / 2.0)),
    // Past its middle, where the arrows from one team have fanned out.
    label: @free_spot(
      [0.3, -0.3, 0.0, 0.6, -0.6].map(
        share => center.toward(outward + turn * half_sweep * share, radius)
      )
    ),
  }
}

// How far an arrow bows out from a straight line, whose middle is `distance` from the center. It's
// negative if it bows in. Neighbors are joined along the ring, and others across it. Each further
// arrow between the same two teams takes a lane inside the last.
fn Ring.bow(self, link: Link, distance: F64, links: [Link]) -> F64 {
  count = @nodes.size
  first = if link.joins_neighbors(count) {
    @radius
  } else {
    max(0.8 * distance, link.room_for_lanes(links, count))
  }

  lane = @arrows.count(earlier => earlier.link.side(count) == link.side(count))
  bow = first - lane_width * F64(lane) - distance
  if bow.abs() < 1.0 { 1.0 } else { bow }  // No circle is quite straight.
}

// The first of these places for a number that's well clear of the earlier numbers, or else the
// clearest. It's never one that a team would cover.
fn Ring.free_spot(self, spots: [Point]) -> Point {
  open =
    spots.filter(spot => @nodes.all(it => it.center.distance_to(spot) > clearance + label_radius))
  open.min_by(spot => @arrows.sum(it => max(0.0, 3.0 * label_radius - it.label.distance_to(spot))))
    else panic("an arrow's middle is clear of every team")
}

// In these, `count` is the number of teams.
fn Link.places_ahead(self, count: Int) -> Int { (Int(@to) - @from).floor_mod(count) }

fn Link.is_clockwise(self, count: Int) -> Bool { 2 * @places_ahead(count) <= count }

fn Link.joins_neighbors(self, count: Int) -> Bool {
  @places_ahead(count) == 1 or @places_ahead(count) == count - 1
}

// Links with the same side would be drawn on top of each other. The referee's have none.
fn Link.side(self, count: Int) -> (Size, Size)? {
  if @outcome is :assigned | :called { return none }
  if @is_clockwise(count) { (@from, @to) } else { (@to, @from) }
}

// How far from the center the first lane on its side has to be, for the last to miss the referee.
fn Link.room_for_lanes(self, links: [Link], count: Int) -> F64 {
  innermost_lane + lane_width * F64(links.count(it => it.side(count) == @side(count)) - 1)
}

fn degrees(angle: F64) -> F64 { angle * 180.0 / half_turn }
