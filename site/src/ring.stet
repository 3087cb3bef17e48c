// Lays a trail out for drawing. The teams stand clockwise on a ring, in the order that the request
// reached them, so a request that goes in a circle is drawn as one. The center is at (0, 0).
import ../../src/trail { Referral }
import ./arrows { Arrow, arrow_for, label_radius, least_radius }
import ./geometry { Area, Point, half_turn, origin }
import ./links { Link, links_in, teams_in }
import ./name_lines { lines_of, width_of }

pub const node_radius = 22.0
const line_height = 16.0  // for the 14px text in style.css
const name_gap = 10.0     // between a team and its name, which clears the holder's halo

// README.md's promises for twelve teams rest on the next three, and ring.tests fails if one is much
// smaller. The smallest ring has room for a number between the referee and a team.
const min_radius = 115.0

// Each team gets about 100 of the way around the ring, so a number fits between two neighbors.
const radius_per_team = 16.0

// Or it gets about 35 for each line of the tallest name, if that's more, so that names don't meet
// even where the ring slopes.
const radius_per_line = 5.5

// These only affect how it looks. The panel is stretched to fill its column, so if it were any
// narrower, a small trail would look huge.
const min_panel_width = 490.0
const side_margin = 12.0
const top_margin = 24.0  // and the same below

pub data NameLine { text: Text, area: Area }

// `angle` is where it stands on the ring.
pub data Node { key team: Text, center: Point, angle: F64, name: List<NameLine> }

pub data Ring { radius: F64, nodes: List<Node>, arrows: List<Arrow> = [] }

pub fn lay_out(referrals: [Referral]) -> Ring {
  teams = teams_in(referrals)
  all_links = links_in(referrals, teams)
  radius = radius_for(teams, all_links)
  var drawn = Ring { radius, nodes: place_teams(teams, radius) }
  for link in all_links { drawn.arrows.push(arrow_for(drawn, link, all_links)) }
  drawn
}

// The ring grows with its teams, with tall names, and with the lanes that have to fit inside it.
fn radius_for(teams: [Text], all_links: [Link]) -> F64 {
  tallest = teams.map(it => lines_of(it).size).max() else 0
  for_teams = F64(teams.size) * max(radius_per_team, radius_per_line * F64(tallest))
  max(min_radius, max(for_teams, least_radius(all_links, teams.size)))
}

fn place_teams(teams: [Text], radius: F64) -> List<Node> {
  List.filled_by(teams.size, i => {
    // The first two teams stand on either side of the top.
    angle = half_turn * (F64(2 * i - 1) / F64(teams.size) - 0.5)
    name = place_name(teams[i], angle, radius)
    Node { team: teams[i], center: origin.toward(angle, radius), angle, name }
  })
}

// A name grows away from the ring, from a corner beside its team, so no arrow can reach it.
fn place_name(name: Str, angle: F64, radius: F64) -> List<NameLine> {
  lines = lines_of(name)
  corner = origin.toward(angle, radius + node_radius + name_gap)
  top = corner.y - line_height * F64(lines.size) * share_before(angle.sin())
  List.filled_by(lines.size, i => {
    width = width_of(lines[i])
    x = corner.x - width * share_before(angle.cos())
    NameLine {
      text: lines[i],
      area: Area { x, y: top + line_height * F64(i), width, height: line_height },
    }
  })
}

// How much of a name is left of its corner, or above it, if this is the way out of the ring. A
// team that's all but level with the center, or straight above or below it, has its name centered.
fn share_before(outward: F64) -> F64 {
  if outward > 0.01 { 0.0 } else if outward < -0.01 { 1.0 } else { 0.5 }
}

// What to show, which is all that's drawn. An arrow bulges furthest at its middle.
pub fn Ring.panel(self) -> Area {
  var all = Area { x: -@radius, y: -node_radius, width: 2.0 * @radius, height: 2.0 * node_radius }
  for arrow in @arrows { all = all.joined(Area.around(arrow.middle, label_radius)) }
  for node in @nodes {
    all = all.joined(Area.around(node.center, node_radius))
    for line in node.name { all = all.joined(line.area) }
  }

  (width, height) =
    (max(min_panel_width, all.width + 2.0 * side_margin), all.height + 2.0 * top_margin)
  Area { x: all.x - (width - all.width) / 2.0, y: all.y - top_margin, width, height }
}
