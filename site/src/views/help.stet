import widgets/dialog
import widgets/shortcuts
import ../commands { commands }
import ../tissue/anatomy { Kind, neurons }

pub view HelpDialog(on.close) {
  <dialog.Dialog class="help" aria-label="Help" on.close={on.close()}>
    <h2 tabindex="-1" autofocus>"How to proofread"</h2>
    <p>
      "A computer traced sixteen nerve cells in a made-up fly, and left them in thousands of pieces. A synapse only counts as "
      <em>"wired"</em>
      " once the pieces on both its sides lead back to a cell body."
    </p>
    <p>
      "A large piece can lie behind a scrap, so the queue looks ahead. A "
      <em>"route"</em>
      " is a join from a cell with a body to a loose piece, and up to two more from there on. The queue starts with the question whose best route would wire the most for each join. “+231 in 2” means that this join and one more could wire 231 synapses, and ▲ or ▼ shows how the figure for each join has just changed. You still answer one question at a time, and can pick the later ones under “Leads to”."
    </p>
    <div class="columns">
      <div>
        <h3>"In the picture"</h3>
        <ul class="legend">
          <li class="first">"The cell, up to its loose end"</li>
          <li class="second">"The piece that may continue it"</li>
          <li class="further">"Further pieces on its route, and their gaps"</li>
          <li class="rival">"Rivals for the same ends"</li>
          <li class="synapse">"The piece’s synapses"</li>
        </ul>
        <p>
          "Drag to turn it, and scroll or pinch to zoom. Click a number in the table to see that connection."
        </p>
        <h3>"How to judge"</h3>
        <p>
          "A real fiber runs on in much the same direction, at much the same thickness, across a short gap. If a rival looks as good, compare the two before you join. Under Verdicts, you can check your work against the true cells."
        </p>
      </div>
      <div>
        <h3>"Keys"</h3>
        <shortcuts.Sheet commands={commands}/>
      </div>
    </div>
    <h3>"Changing an answer"</h3>
    <p>
      "Under Verdicts, press a row’s answer and choose another. The verdict keeps its place. Undo doesn’t reverse a change, so for that, choose the old answer again."
    </p>
    <h3>"The cells"</h3>
    <ul class="kinds">
      for kind in Kind.all {
        names = neurons.filter(it => it.kind == kind).map(it => it.name).join(", ")
        <li><b>{names}</b> " {kind.label}"</li>
      }
    </ul>
    <footer><button class="primary" on.click={on.close()}>"Got it"</button></footer>
  </dialog.Dialog>
}
