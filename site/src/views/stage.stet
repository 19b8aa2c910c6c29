// The large picture, and the gestures and buttons that move it.
import icons { Icon }
import extra/gestures
import ./picture { Picture }
import ../picture/framing { Framing }
import ../session
import ../viewer

pub view Stage(children: view()) {
  var pointers = gestures.Pointers.new()

  <div class="stage">
    <Picture
      id="picture"
      aria-label="The specimen in 3D. Arrow keys turn it, and plus and minus zoom."
      tabindex="0"
      scene={viewer.scene}
      camera={viewer.camera}
      on.pointerdown={if event.button == 0 { @pointers.press(event) }}
      on.pointermove={if @pointers.move(event) is some(motion) { viewer.follow(motion) }}
      on.pointerup={@pointers.lift(event)}
      on.pointercancel={@pointers.cancel(event)}
      on.wheel.prevent={viewer.follow(gestures.wheel(event, always_zooms: true))}
      on.keydown={turn_by_key(event)}
    />
    <div class="caption">children()</div>
    <footer>
      <ScaleBar/>
      <Controls/>
    </footer>
  </div>
}

fn turn_by_key(event: KeyEvent) {
  motion = gestures.key(event, 250, 250) else return
  event.prevent_default()

  // These motions are meant for scrolling, where the picture goes against the arrow.
  viewer.follow(gestures.Motion { ..motion, dx: -motion.dx, dy: -motion.dy })
}

// The camera's span fills the stage's shorter side, which is 100cqmin.
view ScaleBar() {
  length = viewer.camera.bar_length()

  <p class="scale" style.width="calc({length / viewer.camera.span} * 100cqmin)">
    "{length.to_fixed(if length < 1.0 { 1 } else { 0 })} µm"
  </p>
}

view Controls() {
  <div class="controls">
    <button
      class="small icon"
      aria-label="Rock to show depth"
      data-tip="Rock to show depth"
      aria-pressed={viewer.is_rocking}
      on.click={viewer.toggle_rocking()}
    >
      <Icon name={icons.rotate_3d}/>
    </button>
    <div
      class="segmented"
      role="group"
      aria-label="How much to show"
      hidden={session.current is none}
    >
      for choice in Framing.all {
        <button
          class="small"
          aria-pressed={choice == viewer.framing and session.inspected is none}
          on.click={viewer.frame(choice)}
        >
          {choice.label}
        </button>
      }
    </div>
  </div>
}
