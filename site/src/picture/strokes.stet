// Turns a scene's fibers into lines on the screen. There are some 25,000, so those that look alike
// are bundled, to be drawn as one path.
import ./camera { Lens }
import ./scene { Ink, Scene }
import ../tissue/growth { body_radius }
import ../tissue/specimen { Specimen }

// Depth is cut into this many layers. The ends of the range are in spans from the target.
const layer_count = 14
pub const depth_range = 0.7
const thinnest = 0.6

pub data Line { from_x: F64, from_y: F64, to_x: F64, to_y: F64 }

// `haze` is 0 where the ink is at full strength, and 1 where it has faded into the dark.
pub data Bundle { ink: Ink, layer: Int, haze: F64, width: F64, lines: List<Line> = [] }

// Returns the bundles in the order to draw them, which is far to near for the lead, and faint to
// strong for the other tiers.
pub fn bundle(specimen: Specimen, scene: Scene, lens: Lens) -> List<Bundle> {
  spots = specimen.nodes.map(node => lens.project(node.position))
  var bundles = Map<Int, Bundle>()
  for_each_stretch(specimen, scene, (from, to, radius) => {
    start = spots[from] else return
    end = spots[to] else return
    ink = scene.ink_of[specimen.piece_of[to]]
    width = 2.0 * radius * end.scale
    if not lens.shows(end, margin: width + 2.0 * end.scale) { return }
    if scene.inks[ink].tier != :lead and end.depth.abs() > depth_range { return }

    layer = layer_at(end.depth)
    thirds = (max(width, thinnest) * 3.0).round().to_int_clamped(0, 9999)
    key = (ink * layer_count + layer) * 10_000 + thirds
    if not bundles.has(key) {
      bundles[key] = new_bundle(scene.inks[ink], layer, F64(thirds) / 3.0)
    }

    if edit bundles.get(key) is some(alike) {
      alike.lines.push(Line { from_x: start.x, from_y: start.y, to_x: end.x, to_y: end.y })
    }
  })

  bundles.values().sorted_by(
    it => (Int(it.ink.tier), if it.ink.tier == :lead { -F64(it.layer) } else { -it.haze })
  )
}

// Gives the two nodes and the radius of each stretch of fiber, and of each gap that's been joined.
// A cell body is a stretch of no length, whose round ends make a ball.
fn for_each_stretch(specimen: Specimen, scene: Scene, visit: fn(Size, Size, F64)) {
  for i, node in specimen.nodes {
    if node.parent is some(parent) { visit(parent, i, node.radius) }
  }

  for join in scene.joins {
    (a, b) = (specimen.ends[join.a.id], specimen.ends[join.b.id])
    visit(a.node, b.node, min(a.radius, b.radius))
  }

  for body in specimen.bodies { visit(body, body, body_radius) }
}

fn layer_at(depth: F64) -> Int {
  ((depth / depth_range + 1.0) / 2.0 * F64(layer_count)).to_int_clamped(0, layer_count - 1)
}

fn new_bundle(ink: Ink, layer: Int, width: F64) -> Bundle {
  // This runs from -1 for the nearest layer to 1 for the farthest.
  farness = (F64(layer) + 0.5) / F64(layer_count) * 2.0 - 1.0
  haze = if ink.tier == :lead { max(farness, -0.5 * farness) * 0.65 } else { farness.abs() }
  Bundle { ink, layer, haze, width }
}
