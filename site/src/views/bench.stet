// The middle of the page: the picture, and the controls for what it shows.
import ./question { Answers, ConnectionHeading, Finished, Gauges, Heading, LeadsTo, Rivals }
import ./stage { Stage }
import ./warning { Warning }
import ../holding { scroll_unless_held }
import ../session
import ../viewer

pub view Bench(on.another_specimen) {
  // On a small screen, the lists that change the picture are out of sight of it.
  task come_into_view {
    restart on session.current?.join, session.inspected, viewer.framing

    scroll_unless_held("bench")
  }

  <section id="bench" class="bench" aria-label="Question">
    <Stage>
      match (session.inspected, session.current) {
        (some(pair), _) => <ConnectionHeading pair={pair}/>
        (none, some(question)) => <Heading question={question}/>
        (none, none) => <Finished/>
      }
    </Stage>
    <div class="decision">
      if session.saved.warning is some(warning) { <Warning text={warning}/> }
      if session.inspected is not none {
        <button class="primary" autofocus on.click={session.inspect(none)}>
          "Back to proofreading"
        </button>
      } else if session.current is some(question) {
        <Gauges evidence={session.specimen.evidence(question.join)}/>
        <LeadsTo route={question.route}/>
        <Rivals question={question}/>
        <Answers/>
      } else {
        <button class="primary" on.click={on.another_specimen()}>"Open another specimen"</button>
      }
      <p class="news" role="status">
        if session.latest_news.is_empty()
            and session.inspected is none
            and session.current is not none {
          "Drag the picture to turn it. Do the two ends look like one fiber?"
        } else {
          {session.latest_news}
        }
      </p>
    </div>
  </section>
}
