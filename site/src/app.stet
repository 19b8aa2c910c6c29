import icons { Icon }
import widgets/tooltips { Tooltips }
import ./session
import ./views/masthead { Masthead }
import ./views/question { Answers, Gauges, Heading, Rivals }
import ./views/stage { Stage }
import ./views/wiring { Wiring }
import ./views/worklist { Worklist }

view Page() {
  <main class="dark desk">
    <Masthead>
      <button
        class="ghost"
        disabled={session.review.verdicts.is_empty()}
        on.click={session.undo_last()}
      >
        <Icon name={icons.undo_2}/> "Undo"
      </button>
    </Masthead>
    <Worklist/>
    <section class="bench" aria-label="Question">
      if session.current is some(question) {
        <Stage><Heading question={question}/></Stage>
        <div class="decision">
          <Gauges evidence={session.specimen.evidence(question.join)}/>
          <Rivals/>
          <Answers/>
          <p class="news" role="status">{session.news}</p>
        </div>
      }
    </section>
    <Wiring/>
    <Tooltips/>
  </main>
}
