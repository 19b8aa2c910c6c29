import ../session

pub view Masthead(children: view()) {
  total = session.specimen.synapses.size

  <header>
    <hgroup>
      <h1>"Join the Neuron Fragments"</h1>
      <p>"Mend a fly’s broken tracings, biggest difference first"</p>
    </hgroup>
    <div class="progress">
      <p id="wired">
        <b>{session.wired.with_commas()}</b> " of {total.with_commas()} synapses wired"
      </p>
      <p id="loose"><b>{session.loose_pieces.with_commas()}</b> " loose pieces"</p>
      <progress aria-labelledby="wired" value={session.wired} max={total}></progress>
    </div>
    <div class="tools">children()</div>
  </header>
}
