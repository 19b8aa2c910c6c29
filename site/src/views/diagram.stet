// The wiring table, drawn as a circuit.
import ../picture/circuit {
  Curve, curve_between, knob_radius_for, label_height, label_outline, label_radius, label_width,
  places, thickness_for,
}
import ../picture/scene { ink_for }
import ../rules/connections { Connection }
import ../session
import ../tissue/anatomy { neurons }

// This centers a name's capitals in its label, at the font size in diagram.css.
const baseline_drop = 3.4

pub view Diagram() {
  live count = session.connections.count(it => it.count > 0)

  <svg
    id="diagram"
    viewBox="0 0 {circuit.width} {circuit.height}"
    role="img"
    aria-label="A wiring diagram with {@count.with_noun("connection", "connections")}"
  >
    for it in session.connections key (it.from, it.to) { <Wire connection={it}/> }
    for i, place in places key i {
      <g style.color="hsl({ink_for(i).hue} 85% 72%)">
        <rect
          x={place.x - label_width / 2.0}
          y={place.y - label_height / 2.0}
          width={label_width}
          height={label_height}
          rx={label_radius}
          stroke-width={label_outline}
        />
        <text x={place.x} y={place.y + baseline_drop}>{neurons[i].name}</text>
      </g>
    }
  </svg>
}

view Wire(connection: Connection) {
  Connection { from, to, count, added } = connection
  Curve { start, first_bend, second_bend, end } = curve_between(from, to)
  thickness = thickness_for(count + added)

  <g
    class="wire"
    data-from={from}
    data-to={to}
    class.proposed={added > 0}
    style.color="hsl({ink_for(from).hue} 70% 66%)"
  >
    <path
      d="M {start.x} {start.y} C {first_bend.x} {first_bend.y} {second_bend.x} {second_bend.y} {end.x} {end.y}"
      stroke-width={thickness}
    />
    <circle cx={end.x} cy={end.y} r={knob_radius_for(thickness)}/>
  </g>
}
