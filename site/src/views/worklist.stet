// The questions that are open, ruled out and answered, under a small map of the brain.
import widgets/tabs
import ./picture { Picture }
import ./verdicts { RuledOutList, Verdicts }
import ../names { title_of }
import ../picture/framing { whole_brain }
import ../picture/camera { Camera }
import ../picture/scene { Scene, of_brain }
import ../rules/routes { Question, sixths }
import ../session
import ../viewer

table Pile  | label: Str {
  queue     | "Queue"
  ruled_out | "Ruled out"
  verdicts  | "Verdicts"
}

fn size_of(pile: Pile) -> Int {
  match pile {
    :queue => session.questions.size
    :ruled_out => session.ruled_out.size
    :verdicts => session.review.verdicts.size
  }
}

pub view Worklist() {
  var pile = Pile.queue

  <section class="worklist" aria-label="Work">
    <Locator/>
    <tabs.Tabs
      id="piles"
      class="piles"
      aria-label="Questions"
      items={Pile.all}
      selected={@pile}
      on.select={@pile = value}
    >
      view label(it) {
        <b>{size_of(it).with_commas()}</b> " " <span>{it.label}</span>
      }
    </tabs.Tabs>
    <tabs.Panel id="piles" class="scroller" key={@pile}>
      match @pile {
        :queue => <Queue/>
        :ruled_out => <RuledOutList/>
        :verdicts => <Verdicts/>
      }
    </tabs.Panel>
  </section>
}

view Locator() {
  live brain = of_brain(session.specimen, session.review.cells, session.current?.join)

  <button class="plain locator" aria-label="Show the whole brain" on.click={viewer.frame(:brain)}>
    <Picture
      aria-label="Where the question is in the brain"
      scene={Scene { ..@brain, labels: [] }}
      camera={Camera { ..whole_brain, span: 116.0 }}
    />
  </button>
}

view Queue() {
  live top_rate = session.questions.first()?.route.rate() else 0

  if session.questions.is_empty() { <p class="empty">"No questions are left."</p> }
  <ol id="queue" aria-label="Queue">
    // A long list scrolls after a row whose key moves, so a row is a place and not a question.
    for place, question in session.questions key place row_height 36 {
      <li><QueueRow question={question} top_rate={@top_rate}/></li>
    }
  </ol>
}

view QueueRow(question: Question, top_rate: Int) {
  <button
    class="plain question"
    aria-current={session.current == question}
    style.background-size="{100 * question.route.rate() / max(top_rate, 1)}% 2px"
    on.click={session.choose(question.join)}
  >
    <span class="title">{title_of(session.review.cells, question.join)}</span>
    if movement_of(question) is some(movement) { " " <small class="moved">{movement}</small> }
    " "
    <b class="gain">
      "+{question.route.total}"
      if question.route.length() > 1 { <small>" in {question.route.length()}"</small> }
    </b>
  </button>
}

fn movement_of(question: Question) -> Text? {
  movement_between((try session.rates_before).get(question.join), question.route.rate())
}

// A question that had no rate before wasn't in the queue.
fn movement_between(rate_before: Int?, rate: Int) -> Text? {
  before = rate_before else return "back"
  if rate > before { return "▲ {(rate - before).ceil_div(sixths)}" }
  if rate < before { return "▼ {(before - rate).ceil_div(sixths)}" }
  none
}
