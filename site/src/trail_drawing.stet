// Draws the trail of referrals. The list under it says the same in words.
import icons { Icon }
import ../../src/trail { Referral }
import ./arrows { Arrow, label_radius }
import ./ring { Node, node_radius }

pub view TrailDrawing(referrals: [Referral], holder: Str) {
  live drawn = ring.lay_out(referrals)
  live has_circled = referrals.any(referral => referral.outcome is :circled)
  live was_called = referrals.any(referral => referral.outcome is :called)
  live panel = @drawn.panel()

  <svg
    class="trail-drawing"
    viewBox="{@panel.x} {@panel.y} {@panel.width} {@panel.height}"
    role="img"
    aria-label="The trail of referrals, with {holder} holding the request"
  >
    for i, arrow in @drawn.arrows key i { <ArrowShape arrow={arrow}/> }
    for node in @drawn.nodes { <TeamShape node={node} is_holder={node.team == holder}/> }
    if @has_circled or @was_called {
      <g class="referee">
        <circle r={node_radius}/>
        <g transform="translate(-12 -12)"><Icon name={icons.gavel} width="24" height="24"/></g>
      </g>
    }
  </svg>
  <div class="row legend" aria-hidden="true">
    <span>"Changed hands"</span>
    <span class="dashed">"Only offered"</span>
    if @was_called { <span class="dotted">"Called the referee"</span> }
    if @has_circled { <span class="danger">"The circle"</span> }
  </div>
}

view ArrowShape(arrow: Arrow) {
  live numbers = arrow.link.numbers

  <g class="arrow {arrow.link.outcome.name}" class.in-circle={arrow.link.is_in_circle}>
    <path d={arrow.path}/>
    <polygon
      points="4,0 -9,-6 -9,6"
      transform="translate({arrow.end.text()}) rotate({arrow.heading})"
    />
    <circle cx={arrow.label.x} cy={arrow.label.y} r={label_radius}/>
    <text x={arrow.label.x} y={arrow.label.y}>
      "{@numbers.first() else 0}"
      if @numbers.size > 1 { "+" }
    </text>
  </g>
}

view TeamShape(node: Node, is_holder: Bool) {
  <g class="node" class.holds={is_holder}>
    <circle cx={node.center.x} cy={node.center.y} r={node_radius}/>
    <text class="initial" x={node.center.x} y={node.center.y}>
      {node.team.trim().first_chars(1)}
    </text>
    for i, line in node.name key i {
      <text
        class="name"
        x={line.area.x}
        y={line.area.y + line.area.height / 2.0}
        textLength={line.area.width}
        lengthAdjust="spacingAndGlyphs"
      >
        {line.text}
      </text>
    }
  </g>
}
