// The table of which cells connect to which, as a heat map.
import ../picture/scene { ink_for }
import ../rules/connections { CellPair }
import ../session
import ../tissue/anatomy { neurons }

// A connection with this many synapses, or more, gets the brightest color.
const brightest = 150.0

pub view Matrix() {
  loose = neurons.size

  <table class="matrix" aria-label="Synapses from each row’s cell to each column’s">
    <thead>
      <tr>
        <td class="corner">"to →" <br/> "from ↓"</td>
        for to in 0..loose { <th scope="col"><span><CellName neuron={to}/></span></th> }
        <th scope="col" class="loose"><span>"loose"</span></th>
      </tr>
    </thead>
    <tbody>
      for from, row in session.counts key from {
        <tr>
          <th scope="row">
            if from < loose { <CellName neuron={from}/> } else { "loose" }
          </th>
          for to, count in row key to {
            if from == loose or to == loose {
              <td class="loose">{blank_if_zero(count)}</td>
            } else {
              <Entry from={from} to={to} count={count}/>
            }
          }
        </tr>
      }
    </tbody>
  </table>
}

view Entry(from: Size, to: Size, count: Int) {
  heat = min(F64(count) / brightest, 1.0).sqrt()

  label = "{neurons[from].name} → {neurons[to].name}: {count.with_noun("synapse", "synapses")}"

  <td
    class.inspected={session.inspected == CellPair { from, to }}
    class.changing={session.counts_if_joined[from][to] != count}
    class.hot={heat > 0.58}
    style.background-color="oklch({23.0 + 62.0 * heat}% {0.025 + 0.3 * heat - 0.2 * heat * heat} {272.0 + 85.0 * heat})"
  >
    // There are too many of these to tab through. The list has the same buttons, for the keyboard.
    if count > 0 {
      <button
        class="plain"
        tabindex="-1"
        aria-label={label}
        data-tip={label}
        on.click={session.inspect(CellPair { from, to })}
      >
        "{count}"
      </button>
    }
  </td>
}

pub view CellName(neuron: Size) {
  <abbr data-tip={neurons[neuron].kind.label} style.color="hsl({ink_for(neuron).hue} 85% 76%)">
    {neurons[neuron].name}
  </abbr>
}

fn blank_if_zero(count: Int) -> Text {
  if count == 0 { "" } else { "{count}" }
}
