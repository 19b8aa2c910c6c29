// The large picture.
import ./picture { Picture }
import ../picture/framing { Framing, frame_join, whole_brain }
import ../picture/scene
import ../session

var framing = Framing.ends

live shown_scene = match session.current {
  some(question) if @framing != :brain =>
    scene.of_question(session.specimen, session.review.cells, question.join, session.rivals)
  else => scene.of_brain(session.specimen, session.review.cells, session.current?.join)
}

live camera = match session.current {
  some(question) => frame_join(session.specimen, session.review.cells, question.join, @framing)
  none => whole_brain
}

pub view Stage(children: view()) {
  <div class="stage">
    <Picture id="picture" aria-label="The specimen in 3D" scene={@shown_scene} camera={@camera}/>
    <div class="caption">children()</div>
    <div class="controls">
      <div class="segmented" role="group" aria-label="How much to show">
        for choice in Framing.all {
          <button class="small" aria-pressed={choice == @framing} on.click={@framing = choice}>
            {choice.label}
          </button>
        }
      </div>
    </div>
  </div>
}
