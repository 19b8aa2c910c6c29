import icons { Icon }
import widgets/dialog
import widgets/tooltips { Tooltips }
import ./commands { Action, action_for }
import ./session
import ./viewer
import ./views/help { HelpDialog }
import ./views/masthead { Masthead }
import ./views/question { Answers, ConnectionHeading, Finished, Gauges, Heading, Rivals }
import ./views/specimens { SpecimenDialog }
import ./views/stage { Stage }
import ./views/wiring { Wiring }
import ./views/worklist { Worklist }

type Dialog = help | specimens

var open_dialog: Dialog? = none

fn run(action: Action) {
  match action {
    :answer(answer) => session.decide(answer)
    :undo => session.undo_last()
    :frame(framing) => viewer.frame(framing)
    :back => session.inspect(none)
    :help => @open_dialog = :help
  }
}

view Page() {
  <main
    class="dark desk"
    on.keydown={if @open_dialog is none and action_for(event) is some(action) { run(action) }}
  >
    <Masthead><Tools/></Masthead>
    <Bench/>
    <Wiring/>
    <Worklist/>
    if @open_dialog == :help { <HelpDialog on.close={@open_dialog = none}/> }
    if @open_dialog == :specimens { <SpecimenDialog on.close={@open_dialog = none}/> }
    <dialog.ConfirmDialog/>
    <Tooltips/>
  </main>
}

view Tools() {
  <Tool
    label="Undo"
    icon={icons.undo_2}
    disabled={session.review.verdicts.is_empty()}
    on.click={session.undo_last()}
  />
  <Tool
    label="Specimen {session.specimen_number}"
    icon={icons.microscope}
    on.click={@open_dialog = :specimens}
  />
  <Tool label="Help" icon={icons.circle_question_mark} on.click={@open_dialog = :help}/>
}

view Tool(label: Str, icon: icons.Drawing, ...button) {
  <button class="ghost" aria-label={label} ...>
    <Icon name={icon}/><span class="wide-only">{label}</span>
  </button>
}

view Bench() {
  // On a small screen, the lists that change the picture are out of sight of it.
  task come_into_view {
    restart on session.current?.join, session.inspected, viewer.framing

    Window.scroll_into_view("bench")
  }

  <section id="bench" class="bench" aria-label="Question">
    <Stage>
      match (session.inspected, session.current) {
        (some(pair), _) => <ConnectionHeading pair={pair}/>
        (none, some(question)) => <Heading question={question}/>
        (none, none) => <Finished/>
      }
    </Stage>
    <div class="decision">
      if session.inspected is not none {
        <button class="primary" autofocus on.click={session.inspect(none)}>
          "Back to proofreading"
        </button>
      } else if session.current is some(question) {
        <Gauges evidence={session.specimen.evidence(question.join)}/>
        <Rivals question={question}/>
        <Answers/>
      } else {
        <button class="primary" on.click={@open_dialog = :specimens}>
          "Open another specimen"
        </button>
      }
      <p class="news" role="status">
        if session.news.is_empty() and session.inspected is none and session.current is not none {
          "Drag the picture to turn it. Do the two ends look like one fiber?"
        } else {
          {session.news}
        }
      </p>
    </div>
  </section>
}
