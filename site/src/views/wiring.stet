// The wiring so far, and what the join in question would do to it.
import widgets/tabs
import ./connection_list { ConnectionList }
import ./diagram { Diagram }
import ./matrix { CellName, Matrix }
import ../holding { HeldPanel }
import ../rules/connections { changes }
import ../session

table Form | label: Str {
  grid     | "Table"
  list     | "List"
}

pub view Wiring() {
  var form = Form.grid

  <HeldPanel class="wiring" aria-label="Wiring">
    <header>
      <h2>"Which cells connect to which"</h2>
      <tabs.Tabs
        id="forms"
        class="forms"
        aria-label="Form"
        items={Form.all}
        selected={@form}
        on.select={@form = value}
      >
        view label(it) { {it.label} }
      </tabs.Tabs>
    </header>
    <tabs.Panel id="forms" class="form">
      if @form == :grid { <Matrix/> } else { <ConnectionList/> }
    </tabs.Panel>
    <Diagram/>
    if session.current is not none and session.inspected is none { <Changes/> }
  </HeldPanel>
}

view Changes() {
  live changed = changes(session.connections)

  <h3>"If you join them"</h3>
  if @changed.is_empty() {
    <p class="muted">"No connection between two cells would change yet."</p>
  }
  <ul class="changes">
    for i, change in @changed key i {
      <li>
        <span><CellName neuron={change.from}/> " → " <CellName neuron={change.to}/></span>
        " "
        <span>
          <b>"+{change.added}"</b> " "
          <small>
            if change.count == 0 { "new" } else { "to {change.count + change.added}" }
          </small>
        </span>
      </li>
    }
  </ul>
}
