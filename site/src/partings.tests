// An audit of each step, which looks for bubbles that have parted, and asks what parted them. It
// goes by what the world looked like, and takes nothing from the tank's own rule of cling.
import ./fixtures { plain_weight_on }
import ./motion/hand { Hand }
import ./motion/line { Line }
import ./rules/bubble { Bubble }
import ./rules/grid { Cell, Direction }

// The tank and the raft's line before a step, and the fingertip and gravity during it. `is_drawing`
// is whether the syringe has a reason to draw out the newest bubble.
pub data Scene {
  cells: List<Cell>,
  bubbles: List<Bubble>,
  line: Line,
  down: Direction,
  hand: Hand?,
  is_drawing: Bool,
}

// How many partings each kind of load has caused.
pub data Causes { sand: Int = 0, buoyancy: Int = 0, fingertip: Int = 0, syringe: Int = 0 }

// `after` has the bubbles as the step left them.
pub fn Causes.audit(edit self, scene: Scene, after: [Bubble]) {
  for one, bubble in scene.bubbles {
    if after.get(one) == bubble { continue }
    for other, neighbor in scene.bubbles {
      is_counted = other < one and after.get(other) != neighbor
      if other == one or is_counted or not touch(bubble, neighbor) { continue }
      is_gone = max(one, other) >= after.size
      if is_gone or not touch(after[one], after[other]) { @explain(one, other, scene, after) }
    }
  }
}

// Bubbles move one after another within a step, so each may have been anywhere on its way when the
// two let go. This can't see sand that was shoved onto them in the same step. That set it off
// wrongly twice in 6,000 partings of rough handling, and never in a fall.
fn Causes.explain(edit self, one: Int, other: Int, scene: Scene, after: [Bubble]) {
  ways = List.filled_by(
    scene.bubbles.size,
    k => way_between(scene.bubbles[k], after.get(k) else scene.bubbles[k]),
  )
  var spare = Int.max_value(), involved = List<(Int, Bubble)>()
  for first in ways[one] {
    for second in ways[other].filter(it => touch(it, first)) {
      sand = plain_weight_on(first, second, scene.cells, scene.down)
      spare = min(spare, 30 * min(first.radius, second.radius) - sand)
      if spare < 0 {
        @sand += 1
        return
      }

      for k, way in ways {
        for bubble in way.filter(it => touch(it, first) and touch(it, second)) {
          involved.push((k, bubble))
        }
      }
    }
  }

  if involved.any(((_, bubble)) => is_pressed(bubble, scene)) {
    @fingertip += 1
  } else if scene.is_drawing and involved.any(((k, _)) => k == scene.bubbles.size - 1) {
    @syringe += 1
  } else {
    expect_buoyancy_beats(spare, involved.map(((_, bubble)) => bubble), scene)
    @buoyancy += 1
  }
}

fn expect_buoyancy_beats(spare: Int, involved: [Bubble], scene: Scene) {
  // The tank rounds the line to whole cells, which can move it by one and a half.
  expect involved.any(bubble => (depth_of(bubble, scene) + 1.5 - 5.0) * 100.0 > F64(spare))

  // The line is where bubbles really float. In a swing, sand can hold over half of them under it.
  expect scene.bubbles.count(bubble => depth_of(bubble, scene).abs() <= 4.0) * 3
    >= scene.bubbles.size
}

// The tank rounds the fingertip to a cell, which can move it by 0.71.
fn is_pressed(bubble: Bubble, scene: Scene) -> Bool {
  scene.hand is some(hand) and distance(bubble, hand.x, hand.y) <= F64(bubble.radius) + 8.71
}

fn way_between(from: Bubble, to: Bubble) -> List<Bubble> {
  var way = List<Bubble>()
  for x in min(from.x, to.x)..=max(from.x, to.x) {
    for y in min(from.y, to.y)..=max(from.y, to.y) {
      way.push(Bubble { x, y, radius: from.radius })
      if to.radius != from.radius { way.push(Bubble { x, y, radius: to.radius }) }
    }
  }

  way
}

fn depth_of(bubble: Bubble, scene: Scene) -> F64 {
  (F64(bubble.y) - scene.line.y_at(F64(bubble.x))) * F64(scene.down.dy)
}

fn distance(bubble: Bubble, x: F64, y: F64) -> F64 {
  ((F64(bubble.x) - x).powi(2) + (F64(bubble.y) - y).powi(2)).sqrt()
}

fn touch(one: Bubble, other: Bubble) -> Bool {
  distance(one, F64(other.x), F64(other.y)) <= F64(one.radius + other.radius)
}
