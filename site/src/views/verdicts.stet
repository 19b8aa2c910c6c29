// The verdicts so far, and the questions that they have ruled out.
import icons { Icon }
import widgets/menus
import ../commands { is_answer_key }
import ../history { PastVerdict, past_verdicts }
import ../holding
import ../names { full_title_of, label_of, reason_for }
import ../rules/review { Answer }
import ../session

table outcome_of(answer: Answer) -> Str {
  :join   => "Joined"
  :reject => "Rejected"
  :unsure => "Not sure"
}

table truth_of(answer: Answer, is_one_fiber: Bool) -> Str {
  :join   | true  => "✓ right"
  :reject | false => "✓ right"
  :join   | false => "✗ they were two fibers"
  :reject | true  => "✗ they were one fiber"
  :unsure | true  => "they were one fiber"
  :unsure | false => "they were two fibers"
}

// The specimen was made up, so the true cells are known. They're hidden until they're asked for.
var shows_key = false

pub view Verdicts() {
  live past = past_verdicts(session.review)

  if @past.is_empty() {
    <p class="hint">"Your verdicts will be listed here, and you can change or undo any of them."</p>
  } else {
    <AnswerKey past={@past}/>
  }
  <ol id="verdicts" aria-label="Verdicts" tabindex="-1">
    for verdict in @past key (verdict.join.a.id, verdict.join.b.id) row_height 50 {
      <li class.held={holding.held_row == verdict.join}><VerdictRow verdict={verdict}/></li>
    }
  </ol>
}

view AnswerKey(past: [PastVerdict]) {
  <div class="key">
    <label><input type="checkbox" role="switch" checked={edit @shows_key}/> "Check my work"</label>
    if @shows_key {
      decided = past.count(it => it.answer != :unsure)
      mistakes = past.count(it => it.is_mistaken(session.specimen))
      <b id="score">"{decided - mistakes} of {decided} right"</b>
    }
  </div>
}

view VerdictRow(verdict: PastVerdict) {
  <div>
    <span class="title">{verdict.title}</span>
    <AnswerMenu verdict={verdict}/>
    if @shows_key {
      <small class="truth" class.mistake={verdict.is_mistaken(session.specimen)}>
        {truth_of(verdict.answer, session.specimen.is_true(verdict.join))}
      </small>
    }
  </div>

  <button
    class="ghost icon small"
    aria-label="Undo {verdict.title}"
    data-tip="Undo this verdict"
    on.click={session.undo(verdict.join)}
  >
    <Icon name={icons.undo_2}/>
  </button>
}

// This isn't a select, which would take U and the page's other keys once it had the focus.
view AnswerMenu(verdict: PastVerdict) {
  // Whoever tabs here may think that J, R and N answer this row, so they're kept from the page. A
  // click leaves the focus here too, but then they mean the question on show.
  var was_clicked = false

  <menus.Menu
    class="answer"
    aria-label="{outcome_of(verdict.answer)}: change {verdict.title}"
    on.pointerdown={@was_clicked = true}
    on.keyup={if event.key == "Tab" { @was_clicked = false }}
    on.keydown={if not @was_clicked and is_answer_key(event) { event.stop_propagation() }}
  >
    view label() {
      <small class="outcome {verdict.answer.name}">{outcome_of(verdict.answer)}</small>
      <Icon name={icons.chevron_down}/>
    }
    for answer in Answer.all {
      <menus.RadioItem
        checked={answer == verdict.answer}
        autofocus={answer == verdict.answer}
        on.click={session.change_answer(verdict.join, answer)}
      >
        <span class="choice">
          {label_of(answer)}
          if session.review.obstacle_to(verdict.join, answer) is some(obstacle) {
            " " <small class="obstacle">{reason_for(obstacle)}</small>
          }
        </span>
      </menus.RadioItem>
    }
  </menus.Menu>
}

pub view RuledOutList() {
  if session.ruled_out.is_empty() {
    <p class="hint">
      "A join can make other questions impossible. They wait here, and return to the queue if it’s undone."
    </p>
  }
  <ul id="ruled-out" aria-label="Ruled out">
    for it in session.ruled_out key (it.join.a.id, it.join.b.id) row_height 50 {
      <li>
        <div>
          <span class="title">{full_title_of(session.review.cells, it.join)}</span>
          <small>{reason_for(it.obstacle)}</small>
        </div>
      </li>
    }
  </ul>
}
