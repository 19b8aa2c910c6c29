// A canvas that shows a scene, and is painted again whenever that, the camera or its size changes.
import browser
import ../picture/camera { Camera }
import ../picture/painter { paint }
import ../picture/scene { Scene }
import ../session

pub view Picture(scene: Scene, camera: Camera, ...canvas) {
  var surface: HTMLCanvasElement? = none
  var size = (0.0, 0.0)

  fn watch(element: HTMLCanvasElement) {
    @surface = element
    ResizeObserver(_ => @size = (F64(element.client_width), F64(element.client_height)))
      .observe(element)
  }

  task repaint {
    restart on scene, camera, @size

    element = @surface else return
    (width, height) = @size
    if width == 0.0 or height == 0.0 { return }
    pen = sharp_pen(element, width, height) else return
    paint(pen, session.specimen, scene, camera.lens(width, height))
  }

  <canvas role="img" on.mount={watch(element)} ...></canvas>
}

// Gives the canvas a pixel for each of the screen's, and a pen that counts in CSS pixels.
fn sharp_pen(element: HTMLCanvasElement, width: F64, height: F64) -> CanvasRenderingContext2D? {
  ratio = min(window.device_pixel_ratio, 2.0)
  (across, down) =
    ((width * ratio).to_int_clamped(1, 8000), (height * ratio).to_int_clamped(1, 8000))
  if element.width != across { element.width = across }
  if element.height != down { element.height = down }
  pen = try element.get_context("2d")
  pen.set_transform(ratio, 0, 0, ratio, 0, 0)
  pen
}
