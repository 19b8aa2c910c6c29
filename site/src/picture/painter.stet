// Paints a scene on a canvas.
import browser
import math { tau }
import ./camera { Lens }
import ./scene { Gap, Ink, Label, Scene, Tier }
import ./strokes { Bundle, bundle, depth_range }
import ../tissue/growth { body_radius }
import ../tissue/specimen { Specimen }
import ../tissue/vector { Vector }

const night_lightness = 7.0
const synapse_radius = 0.085
const route_mark = "hsl(130 90% 76%)"

pub fn paint(pen: CanvasRenderingContext2D, specimen: Specimen, scene: Scene, lens: Lens) {
  pen.clear_rect(0, 0, lens.width, lens.height)
  pen.line_cap = :round
  bundles = bundle(specimen, scene, lens)
  for tier in Tier.all { paint_fibers(pen, bundles.filter(it => it.ink.tier == tier)) }
  paint_synapses(pen, scene.synapses, lens)
  if scene.gap is some(gap) { paint_gaps(pen, gap, scene, lens) }
  for label in scene.labels { paint_label(pen, label, lens) }
}

fn color(ink: Ink, haze: F64 = 0.0, lift: F64 = 0.0) -> Text {
  lightness = night_lightness + (ink.lightness + lift - night_lightness) * (1.0 - haze)
  "hsl({ink.hue} {ink.saturation}% {lightness}%)"
}

// A thick fiber is shaded as a tube, by narrower and lighter strokes toward its upper left.
fn paint_fibers(pen: CanvasRenderingContext2D, bundles: [Bundle]) {
  for it in bundles {
    stroke_bundle(pen, it, if is_tube(it) { -16.0 } else { 0.0 }, 1.0)
  }

  for (lift, share) in [(-7.0, 0.78), (2.0, 0.54), (14.0, 0.24)] {
    for it in bundles {
      if is_tube(it) { stroke_bundle(pen, it, lift, share) }
    }
  }
}

fn is_tube(it: Bundle) -> Bool { it.width > 4.0 and it.ink.tier != :backdrop }

fn stroke_bundle(pen: CanvasRenderingContext2D, it: Bundle, lift: F64, share: F64) {
  shift = (1.0 - share) * it.width * 0.17
  pen.stroke_style = color(it.ink, haze: it.haze, lift: lift)
  pen.line_width = it.width * share
  pen.begin_path()
  for line in it.lines {
    pen.move_to(line.from_x - shift, line.from_y - shift)

    // Browsers drop a line that has no length at all.
    pen.line_to(line.to_x - shift + 0.01, line.to_y - shift)
  }

  pen.stroke()
}

fn paint_synapses(pen: CanvasRenderingContext2D, sites: [Vector], lens: Lens) {
  pen.fill_style = "hsl(325 100% 74%)"
  pen.begin_path()
  for site in sites {
    spot = lens.project(site) else continue
    radius = max(synapse_radius * spot.scale, 1.5)
    pen.move_to(spot.x + radius, spot.y)
    pen.arc(spot.x, spot.y, radius, 0, tau)
  }

  pen.fill()
}

// From close by a gap is a dotted line, and from far away it's ringed, so that it can be found.
// The question's own gap has the boldest mark, and is painted last.
fn paint_gaps(pen: CanvasRenderingContext2D, gap: Gap, scene: Scene, lens: Lens) {
  // A mark whose fibers have faded into the dark would seem to be at the two ends.
  route_gaps = scene.route_gaps.filter(
    it => lens.project(it.middle()) is some(spot) and spot.depth.abs() <= depth_range
  )
  if lens.camera.span >= 24.0 {
    radius = 6.0 + 1.5 * lens.scale()
    for later in route_gaps {
      paint_ring(pen, later.middle(), lens, 0.6 * radius, style: route_mark)
    }

    paint_ring(
      pen,
      gap.middle(),
      lens,
      radius,
      width: if route_gaps.is_empty() { 1.5 } else { 3.0 },
    )
    return
  }

  for rival in scene.rival_gaps { paint_dots(pen, rival, lens, "hsl(250 80% 80%)", 2) }
  for later in route_gaps { paint_dots(pen, later, lens, route_mark, 3) }
  paint_dots(pen, gap, lens, "white", 4)
  for end in [gap.from, gap.to] { paint_ring(pen, end, lens, 5) }
}

fn paint_dots(pen: CanvasRenderingContext2D, gap: Gap, lens: Lens, style: Str, width: F64) {
  start = lens.project(gap.from) else return
  end = lens.project(gap.to) else return
  pen.stroke_style = style
  pen.line_width = width
  pen.set_line_dash([0.1, 7.0])
  pen.begin_path()
  pen.move_to(start.x, start.y)
  pen.line_to(end.x, end.y)
  pen.stroke()
  pen.set_line_dash([])
}

fn paint_ring(
  pen: CanvasRenderingContext2D,
  center: Vector,
  lens: Lens,
  radius: F64,
  style: Str = "white",
  width: F64 = 1.5,
) {
  spot = lens.project(center) else return
  pen.stroke_style = style
  pen.line_width = width
  pen.begin_path()
  pen.arc(spot.x, spot.y, radius, 0, tau)
  pen.stroke()
}

fn paint_label(pen: CanvasRenderingContext2D, label: Label, lens: Lens) {
  spot = lens.project(label.position) else return
  top = spot.y - body_radius * spot.scale - 4.0
  pen.font = "600 11px system-ui, sans-serif"
  pen.text_align = :center
  pen.line_width = 3
  pen.stroke_style = color(label.ink, haze: 1.0)
  pen.stroke_text(label.text, spot.x, top)
  pen.fill_style = color(label.ink, lift: 14.0)
  pen.fill_text(label.text, spot.x, top)
}
