// Routes the arrows between the teams that ring.stet has placed, and finds a spot for each number.
// No arrow leaves the ring, so that none can run into a third team or a name.
import ./geometry { Point, degrees, half_turn, origin }
import ./links { Link }
import ./ring { Node, Ring, node_radius }

pub const label_radius = 11.0
const lane_width = 26.0  // between arrows that join the same two teams, so a number fits between
const clearance = 30.0  // between a team's center and an arrow, which clears the holder's halo
const innermost_lane = 44.0  // from the center, which leaves room for the referee

// An arrow that cuts across the ring is this share as far from the center as a straight one, which
// would graze the teams that it passes. It also keeps `passing_room` inside the ring, however many
// lanes push it outward. README.md's promise for twelve teams rests on both.
const crossing_share = 0.8
const passing_room = 70.0

// Where a number may go, best first. On the referee's arrow, these are shares of the ring's radius,
// and even on the smallest ring they're all clear of the referee and the team.
const spots_on_spoke = [0.45, 0.62, 0.32]

// On an arc, 0 is its middle and 1 is its head. The first is past the middle, where the arrows from
// one team have fanned out. Keep the middle, since `free_spot` counts on no team covering that.
const spots_on_arc = [0.3, -0.3, 0.0, 0.6, -0.6]

// Numbers touch when their centers are two radii apart. At three, they're well clear.
const label_spacing = 3.0 * label_radius

// `middle` is halfway along it, and `label` is where its number goes. `heading` is the way that it
// points at its `end`, in degrees.
pub data Arrow { link: Link, path: Text, middle: Point, end: Point, heading: F64, label: Point }

// The next arrow, given those that `drawn` already has. `all_links` is the whole trail's.
pub fn arrow_for(drawn: Ring, link: Link, all_links: [Link]) -> Arrow {
  match link.outcome {
    :assigned => spoke(drawn, link)
    :called => call(drawn, link)
    else => arc(drawn, link, all_links)
  }
}

// The smallest ring of `count` teams that has room for every lane.
pub fn least_radius(all_links: [Link], count: Int) -> F64 {
  var radius = 0.0
  for link in all_links {
    if link.side(count) is none { continue }
    margin = if link.joins_neighbors(count) { 0.0 } else { passing_room }
    radius = max(radius, room_for_lanes(link, all_links, count) + margin)
  }

  radius
}

// A straight arrow from the referee, who stands in the center.
fn spoke(drawn: Ring, link: Link) -> Arrow {
  angle = drawn.nodes[link.to].angle
  (start, end) = (origin.toward(angle, node_radius), origin.toward(angle, drawn.radius - clearance))
  label = free_spot(drawn, spots_on_spoke.map(share => origin.toward(angle, drawn.radius * share)))
  Arrow {
    link,
    path: "M {start.text()} L {end.text()}",
    middle: start.halfway_to(end),
    end,
    heading: degrees(angle),
    label,
  }
}

// An arrow to the referee. It bends aside, to leave room for an assignment to the same team.
fn call(drawn: Ring, link: Link) -> Arrow {
  Node { center, angle, .. } = drawn.nodes[link.from]
  bend = origin.toward(angle, drawn.radius / 2.0).toward(angle + half_turn / 2.0, 2.0 * lane_width)
  start = center.toward(center.angle_to(bend), clearance)
  end = origin.toward(origin.angle_to(bend), clearance)
  middle = Point {
    x: (start.x + end.x) / 4.0 + bend.x / 2.0,
    y: (start.y + end.y) / 4.0 + bend.y / 2.0,
  }

  Arrow {
    link,
    path: "M {start.text()} Q {bend.text()} {end.text()}",
    middle,
    end,
    heading: degrees(bend.angle_to(end)),
    label: middle,
  }
}

// Part of a circle that passes through both teams.
fn arc(drawn: Ring, link: Link, all_links: [Link]) -> Arrow {
  (from, to) = (drawn.nodes[link.from].center, drawn.nodes[link.to].center)
  middle = from.halfway_to(to)
  bow_out = bow_of(drawn, link, origin.distance_to(middle), all_links)
  turn = if link.is_clockwise(drawn.nodes.size) == (bow_out > 0.0) { 1.0 } else { -1.0 }
  outward = from.angle_to(to) - turn * half_turn / 2.0

  (half_chord, bow) = (from.distance_to(middle), bow_out.abs())
  radius = (half_chord * half_chord + bow * bow) / (2.0 * bow)
  center = middle.toward(outward, bow - radius)
  half_sweep = 2.0 * bow.atan2(half_chord) - clearance / radius

  start = center.toward(outward - turn * half_sweep, radius)
  end = center.toward(outward + turn * half_sweep, radius)
  flags = "{if half_sweep > half_turn / 2.0 { 1 } else { 0 }} {if turn > 0.0 { 1 } else { 0 }}"
  Arrow {
    link,
    path: "M {start.text()} A {radius.to_fixed(1)} {radius.to_fixed(1)} 0 {flags} {end.text()}",
    middle: center.toward(outward, radius),
    end,
    heading: degrees(outward + turn * (half_sweep + half_turn / 2.0)),
    label: free_spot(
      drawn,
      spots_on_arc.map(share => center.toward(outward + turn * half_sweep * share, radius)),
    ),
  }
}

// How far an arrow bows out from a straight line, whose middle is `distance` from the center. It's
// negative if it bows in. Neighbors are joined along the ring, and others across it. Each further
// arrow between the same two teams takes a lane inside the last.
fn bow_of(drawn: Ring, link: Link, distance: F64, all_links: [Link]) -> F64 {
  count = drawn.nodes.size
  first = if link.joins_neighbors(count) {
    drawn.radius
  } else {
    max(crossing_share * distance, room_for_lanes(link, all_links, count))
  }

  lane = drawn.arrows.count(earlier => earlier.link.side(count) == link.side(count))
  bow = first - lane_width * F64(lane) - distance
  if bow.abs() < 1.0 { 1.0 } else { bow }  // No circle is quite straight.
}

// The first of these places for a number that's well clear of the earlier numbers, or else the
// clearest. It's never one that a team would cover.
fn free_spot(drawn: Ring, spots: [Point]) -> Point {
  open = spots.filter(
    spot => drawn.nodes.all(it => it.center.distance_to(spot) > clearance + label_radius)
  )
  open.min_by(spot => drawn.arrows.sum(it => max(0.0, label_spacing - it.label.distance_to(spot))))
    else panic("an arrow's middle is clear of every team")
}

// How far from the center the first lane on its side has to be, for the last to miss the referee.
fn room_for_lanes(link: Link, all_links: [Link], count: Int) -> F64 {
  innermost_lane + lane_width * F64(all_links.count(it => it.side(count) == link.side(count)) - 1)
}
