// The wiring so far, and what the join in question would do to it.
import ./diagram { Diagram }
import ./matrix { CellName, Matrix }
import ../rules/connections { changes }
import ../session

pub view Wiring() {
  <section class="wiring" aria-label="Wiring">
    <h2>"Which cells connect to which"</h2>
    <Matrix/>
    <Diagram/>
    if session.current is not none { <Changes/> }
  </section>
}

view Changes() {
  live changed = changes(session.connections)

  <h3>"If you join them"</h3>
  if @changed.is_empty() {
    <p class="muted">"No connection between two cells would change yet."</p>
  }
  <ul class="changes">
    for i, change in @changed key i {
      <li>
        <span><CellName neuron={change.from}/> " → " <CellName neuron={change.to}/></span>
        " "
        <span>
          <b>"+{change.added}"</b> " "
          <small>
            if change.count == 0 { "new" } else { "to {change.count + change.added}" }
          </small>
        </span>
      </li>
    }
  </ul>
}
