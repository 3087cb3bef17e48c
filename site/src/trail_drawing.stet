// Draws the trail of referrals. The list under it says the same in words.
import icons { Icon }
import ../../src/trail { Referral }
import ./ring { Arrow, Node, label_radius, node_radius }

pub view TrailDrawing(referrals: [Referral], holder: Str) {
  live drawn = ring.lay_out(referrals)
  live has_circled = referrals.any(referral => referral.outcome is :circled)
  live was_called = referrals.any(referral => referral.outcome is :called)
  live half_width = @drawn.radius + 130.0  // This leaves room for the teams' names.
  live extent = @drawn.vertical_extent()

  <svg
    class="trail-drawing"
    viewBox="{-@half_width} {@extent.0} {2.0 * @half_width} {@extent.1 - @extent.0}"
    role="img"
    aria-label="The trail of referrals, with {holder} holding the request"
  >
    for i, arrow in @drawn.arrows key i { <ArrowShape arrow={arrow}/> }
    for node in @drawn.nodes { <TeamShape node={node} is_holder={node.team == holder}/> }
    if @has_circled or @was_called {
      <g class="referee">
        <circle r={node_radius}/>
        <g transform="translate(-12 -12)"><Icon name={icons.gavel} width="24" height="24"/></g>
      </g>
    }
  </svg>
  <div class="row legend" aria-hidden="true">
    <span>"Changed hands"</span>
    <span class="dashed">"Only offered"</span>
    if @was_called { <span class="dotted">"Called the referee"</span> }
    if @has_circled { <span class="danger">"The circle"</span> }
  </div>
}

view ArrowShape(arrow: Arrow) {
  live numbers = arrow.link.numbers

  <g class="arrow {arrow.link.outcome.name}" class.in-circle={arrow.link.is_in_circle}>
    <path d={arrow.path}/>
    <polygon
      points="4,0 -9,-6 -9,6"
      transform="translate({arrow.end.text()}) rotate({arrow.heading})"
    />
    <circle cx={arrow.label.x} cy={arrow.label.y} r={label_radius}/>
    <text x={arrow.label.x} y={arrow.label.y}>
      "{@numbers.first() else 0}"
      if @numbers.size > 1 { "+" }
    </text>
  </g>
}

view TeamShape(node: Node, is_holder: Bool) {
  live lines = wrapped(node.team)
  live side = node.angle.cos()
  live anchor = node.center.toward(node.angle, node_radius + 14.0)

  // A name of several lines grows away from the ring.
  live top = @anchor.y - line_height * F64(@lines.size - 1) * (1.0 - node.angle.sin()) / 2.0

  <g class="node" class.holds={is_holder}>
    <circle cx={node.center.x} cy={node.center.y} r={node_radius}/>
    <text class="initial" x={node.center.x} y={node.center.y}>
      {node.team.trim().first_chars(1)}
    </text>
    for i, line in @lines key i {
      <text
        class="name"
        x={@anchor.x}
        y={@top + line_height * F64(i)}
        text-anchor={if @side > 0.3 { "start" } else if @side < -0.3 { "end" } else { "middle" }}
      >
        {line}
      </text>
    }
  </g>
}

const line_height = 16.0
const line_length = 14

// SVG doesn't wrap text, so this breaks a name between its words, and shortens any that's too long.
fn wrapped(name: Str) -> List<Text> {
  var lines = List<Text>()
  for word in name.words() {
    if lines.last() is some(last) and last.char_count() + word.char_count() < line_length {
      lines[lines.size - 1].add(" {word}")
    } else if word.char_count() > line_length {
      lines.push("{word.first_chars(line_length - 1)}…")
    } else {
      lines.push(word)
    }
  }

  lines
}
