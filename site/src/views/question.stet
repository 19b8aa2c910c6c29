// The question that's being asked, its evidence, and the buttons that answer it.
import icons { Icon }
import ../names { names_of, title_of }
import ../rules/review { Answer }
import ../rules/routes { Question, Route }
import ../rules/connections { CellPair }
import ../session
import ../tissue/anatomy { neurons }
import ../tissue/evidence { Evidence }

pub view Heading(question: Question) {
  (cell, piece) = names_of(session.review.cells, question.join)
  Route { later, total } = question.route

  <hgroup>
    <h2 id="question">
      "Does " <span class="second">{piece}</span> " continue " <span class="first">{cell}</span> "?"
    </h2>
    <p id="stake">
      if question.gain == 0 {
        "Joining them wouldn’t wire any synapses yet."
      } else {
        "Joining them would wire " <b>{question.gain.with_noun("synapse", "synapses")}</b> "."
      }
      if not later.is_empty() {
        " With " <span class="further">{later.size.with_noun("more join", "more joins")}</span>
        ", it could wire {total.with_commas()} in all."
      }
    </p>
  </hgroup>
}

// This takes the question's place while the researcher looks at one connection.
pub view ConnectionHeading(pair: CellPair) {
  (from, to) = (neurons[pair.from], neurons[pair.to])

  <hgroup>
    <h2 id="question">
      <span class="first">{from.name}</span> " → " <span class="second">{to.name}</span>
    </h2>
    <p id="stake">
      <b>{session.counts[pair.from][pair.to].with_noun("synapse", "synapses")}</b>
      " from this {from.kind.label} to "
      if pair.from == pair.to {
        "itself, which hints at a wrong join."
      } else {
        "this {to.kind.label}."
      }
    </p>
  </hgroup>
}

pub view Finished() {
  <hgroup>
    <h2 id="question">"Every question is answered"</h2>
    <p id="stake">
      if session.loose_pieces == 0 {
        "Every piece has found a cell body."
      } else {
        "{session.loose_pieces.with_noun("piece", "pieces")} found no cell body. Undo a verdict to ask it again."
      }
    </p>
  </hgroup>
}

pub view Gauges(evidence: Evidence) {
  <dl class="gauges">
    <Gauge label="Direction" score={evidence.direction_score()}>
      "{evidence.turn_in_degrees().to_fixed(0)}° turn"
    </Gauge>
    <Gauge label="Thickness" score={evidence.thickness_score()}>
      "{(evidence.thickness_match * 100.0).to_fixed(0)}% alike"
    </Gauge>
    <Gauge label="Distance" score={evidence.distance_score()}>
      "{evidence.gap.to_fixed(1)} µm gap"
    </Gauge>
  </dl>
}

type Rating = good | fair | poor

fn rating_of(score: F64) -> Rating {
  if score >= 0.8 { :good } else if score >= 0.5 { :fair } else { :poor }
}

view Gauge(label: Str, score: F64, children: view()) {
  rating = rating_of(score)

  <div class="gauge {rating.name}">
    <dt>{label}</dt>
    <dd class="rating">{rating.name}</dd>
    <dd class="reading">children()</dd>
    <dd class="meter" aria-hidden="true"><i style.width="{max(score * 100.0, 3.0)}%"></i></dd>
  </div>
}

pub view LeadsTo(route: Route) {
  if route.later.is_empty() { return }

  <div class="choices leads" role="group" aria-label="Leads to">
    <span>"Leads to"</span>
    for join in route.later key (join.a.id, join.b.id) {
      <button class="small" on.click={session.choose(join)}>
        {title_of(session.review.cells, join)}
      </button>
    }
  </div>
}

// The hardest questions are settled by comparing them with their rivals.
pub view Rivals(question: Question) {
  live own_title = title_of(session.review.cells, question.join)

  <div class="choices rivals" role="group" aria-label="Rivals">
    <span>
      if session.rivals.is_empty() { "No other question wants these ends." } else { "Rivals" }
    </span>
    for rival in session.rivals key (rival.a.id, rival.b.id) {
      title = title_of(session.review.cells, rival)
      <button class="small" on.click={session.choose(rival)}>
        if title == @own_title { "By another end" } else { {title} }
      </button>
    }
  </div>
}

// The second click of a double click would answer a question that nobody has seen.
fn answer_once(event: PointerEvent, answer: Answer) {
  if event.click_count != 2 { session.decide(answer) }
}

pub view Answers() {
  <div class="answers">
    <AnswerButton answer={:reject} letter="R"><Icon name={icons.x}/>"Reject"</AnswerButton>
    <AnswerButton answer={:unsure} letter="N">"Not sure"</AnswerButton>
    <AnswerButton answer={:join} letter="J"><Icon name={icons.link}/>"Join"</AnswerButton>
  </div>
}

view AnswerButton(answer: Answer, letter: Str, children: view()) {
  <button
    class.primary={answer == :join}
    class.ghost={answer == :unsure}
    on.click={answer_once(event, answer)}
  >
    children()
    <kbd aria-hidden="true">{letter}</kbd>
  </button>
}
