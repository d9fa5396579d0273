// The geometry of the bridge's picture, as seen from above the creek. A place is given by how far
// it is along the bridge and across it, each from 0 to 1, and by its rise above the supports.
import ../rules/plan { Layout, Plan }

pub data Point { x: F64, y: F64 }

pub fn project(along: F64, across: F64, rise: F64) -> Point {
  shrink = 1.0 - 0.26 * across
  Point { x: 380.0 + (along - 0.5) * 520.0 * shrink, y: 335.0 - 150.0 * across - rise * shrink }
}

pub fn along_of(layout: Layout, jack: Int) -> F64 {
  F64(layout.support_of(jack)) / F64(layout.supports - 1)
}

pub fn across_of(layout: Layout, jack: Int) -> F64 {
  F64(layout.girder_of(jack)) / F64(layout.girders - 1)
}

// A real lift would be too small to see, so it's magnified as far as it can be without one girder's
// tags covering the next one's. This is a reading's rise above the cribbing.
pub fn magnified(plan: Plan, height: Int) -> F64 {
  room = min(24.0, 150.0 / F64(plan.layout.girders - 1) - 27.0)
  scale = min(56.0 / F64(plan.target + plan.clearance), room / F64(plan.limits.across))
  (F64(height + plan.clearance) * scale).clamp(-10.0, 76.0)
}

// SVG's path data for a line through the points.
pub fn line(points: [Point]) -> Text {
  "M" + points.map(point => "{point.x.to_fixed(1)} {point.y.to_fixed(1)}").join("L")
}

pub fn shape(points: [Point]) -> Text { line(points) + "Z" }

// An upright face that runs along the bridge.
pub fn face(from: F64, to: F64, across: F64, bottom: F64, top: F64) -> Text {
  shape([
    project(from, across, bottom), project(to, across, bottom),
    project(to, across, top), project(from, across, top),
  ])
}
