// Keeps a marked row shut everywhere but at its gaps. Left to itself, a row that has bunched up
// comes away from a wall, or keeps a hole that's too wide for its cling to reach across. This draws
// each stretch of it together, so that any slack goes to the gaps.
import ../rules/bubble { Bubble }
import ../rules/grid { width }
import ./body { Body }
import ./contact { draw_together }

// In cells for each round.
const closing_speed = 0.5

// Two bubbles, or a bubble and a wall, that have to touch for the sand to be held.
pub type Seam = between(Int, Int) | west_wall(Int) | east_wall(Int)

// `gaps` has the x of each one that's to stay open.
pub fn seams_of(bodies: [Body], gaps: [F64]) -> List<Seam> {
  var stretches = List.filled(gaps.size + 1, List<Int>())
  for k, body in bodies {
    if body.swelling_steps == 0 { stretches[gaps.count(x => x <= body.x)].push(k) }
  }

  var seams = stretches.flat_map(stretch => seams_within(stretch, bodies))
  westmost = stretches[0].min_by(k => bodies[k].x - bodies[k].radius)
  eastmost = stretches[gaps.size].max_by(k => bodies[k].x + bodies[k].radius)
  if westmost is some(k) { seams.push(:west_wall(k)) }
  if eastmost is some(k) { seams.push(:east_wall(k)) }
  seams
}

// A way to join a stray bubble to the rest.
data Link { joined: Int, stray: Int, clearance: F64 }

fn Link.new(joined: Int, stray: Int, bodies: [Body]) -> Link {
  Link { joined, stray, clearance: bodies[joined].clearance(bodies[stray]) }
}

// Joins these bubbles into one piece, always by way of the nearest that's left. In a knot, that
// needn't be the next along the row.
fn seams_within(stretch: [Int], bodies: [Body]) -> List<Seam> {
  first = stretch.first() else return []
  var seams = List<Seam>(), links = stretch[1..].map(k => Link(first, k, bodies))
  while links.min_by(link => link.clearance) is some(shortest) {
    newest = shortest.stray
    seams.push(:between(shortest.joined, newest))
    links.retain(link => link.stray != newest)
    for edit link in links {
      rival = Link(newest, link.stray, bodies)
      if rival.clearance < link.clearance { link = rival }
    }
  }

  seams
}

pub fn Seam.is_open(self, bubbles: [Bubble]) -> Bool {
  match self {
    :between(one, other) => not bubbles[one].touches(bubbles[other])
    :west_wall(k) => bubbles[k].x > bubbles[k].radius
    :east_wall(k) => bubbles[k].x + bubbles[k].radius < width - 1
  }
}

pub fn Seam.close(self, edit bodies: [Body]) {
  match self {
    :between(one, other) => draw_together(edit bodies, one, other, top_speed: closing_speed)
    :west_wall(k) => bodies[k].x -= closing_speed
    :east_wall(k) => bodies[k].x += closing_speed
  }
}
