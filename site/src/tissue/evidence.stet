// What the shapes of two loose ends say about whether they were one fiber.
import ./vector { Vector }

// Ends that are further apart than this, in micrometers, are never asked about.
pub const widest_gap = 2.4

// An end as the tracing shows it. `heading` points out of its piece, and has a length of 1.
pub data Tip { position: Vector, heading: Vector, radius: F64 }

// `straightness` is the cosine of the sharper of the two turns that a fiber would make to cross the
// gap. `thickness_match` is the thinner end's width as a share of the thicker one's.
pub data Evidence { straightness: F64, thickness_match: F64, gap: F64 }

pub fn compare(a: Tip, b: Tip) -> Evidence {
  across = (b.position - a.position).unit()
  Evidence {
    straightness: min(a.heading.dot(across), -b.heading.dot(across)).clamp(-1.0, 1.0),
    thickness_match: min(a.radius, b.radius) / max(a.radius, b.radius),
    gap: a.position.distance_to(b.position),
  }
}

pub fn Evidence.turn_in_degrees(self) -> F64 { @straightness.acos().to_degrees() }

// Each score runs from 0, which speaks against a join, to 1, which speaks for it.
pub fn Evidence.direction_score(self) -> F64 { score(@straightness, worst: -0.1, best: 0.9) }
pub fn Evidence.thickness_score(self) -> F64 { score(@thickness_match, worst: 0.35, best: 0.9) }
pub fn Evidence.distance_score(self) -> F64 { score(@gap, worst: widest_gap + 0.2, best: 0.9) }

pub fn Evidence.fit(self) -> F64 { @direction_score() * @thickness_score() * @distance_score() }

fn score(value: F64, worst: F64, best: F64) -> F64 {
  ((value - worst) / (best - worst)).clamp(0.0, 1.0)
}
