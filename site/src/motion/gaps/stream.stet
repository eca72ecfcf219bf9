// Only its stream keeps a gap open, so one closes soon after that has run out or clogged. A mark's
// gap is the exception.
import ../../rules/tank { Tank }

const most_dry_reviews = 8

// `dry_reviews` is how many reviews on end have found no sand running through the gap.
pub type Stream { dry_reviews: Int = 0 }

pub fn Stream.new() -> Stream { Stream {} }

pub fn Stream.review(edit self, is_dry: Bool) {
  @dry_reviews = if is_dry { @dry_reviews + 1 } else { 0 }
}

pub fn Stream.is_running(self) -> Bool { @dry_reviews == 0 }

pub fn Stream.has_ended(self) -> Bool { @dry_reviews > most_dry_reviews }

// Whether more than a trickle of sand is sinking between two columns, just under a bubble whose
// middle is at this level. Sand that's caught there, on other bubbles, doesn't count.
pub fn is_pouring(west: Int, east: Int, level: Int, tank: Tank) -> Bool {
  down = tank.down
  var grains = 0
  for depth in 16..30 {
    for x in west..east {
      y = level + depth * down.dy
      grains += Int(tank.at(x, y) is :grain(_) and tank.at(x + down.dx, y + down.dy) == :water)
    }
  }

  grains >= 3
}
