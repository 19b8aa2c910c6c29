import widgets/dialog
import widgets/shortcuts
import ../commands { commands }
import ../tissue/anatomy { Kind, neurons }

pub view HelpDialog(on.close) {
  <dialog.Dialog class="help" aria-label="Help" on.close={on.close()}>
    <h2 tabindex="-1" autofocus>"How to proofread"</h2>
    <p>
      "A computer traced sixteen nerve cells in a made-up fly, and left them in thousands of pieces. A synapse only counts as "
      <em>"wired"</em>
      " once the pieces on both its sides lead back to a cell body. The queue starts with the join that would wire the most."
    </p>
    <div class="columns">
      <div>
        <h3>"In the picture"</h3>
        <ul class="legend">
          <li class="first">"The cell, up to its loose end"</li>
          <li class="second">"The piece that may continue it"</li>
          <li class="rival">"Rivals for the same ends"</li>
          <li class="synapse">"The piece’s synapses"</li>
        </ul>
        <p>
          "Drag to turn it, and scroll or pinch to zoom. Click a number in the table to see that connection."
        </p>
        <h3>"How to judge"</h3>
        <p>
          "A real fiber runs on in much the same direction, at much the same thickness, across a short gap. If a rival looks as good, compare the two before you join. Under Verdicts, you can check your work against the true cells."
        </p>
      </div>
      <div>
        <h3>"Keys"</h3>
        <shortcuts.Sheet commands={commands}/>
      </div>
    </div>
    <h3>"The cells"</h3>
    <ul class="kinds">
      for kind in Kind.all {
        names = neurons.filter(it => it.kind == kind).map(it => it.name).join(", ")
        <li><b>{names}</b> " {kind.label}"</li>
      }
    </ul>
    <footer><button class="primary" on.click={on.close()}>"Got it"</button></footer>
  </dialog.Dialog>
}
