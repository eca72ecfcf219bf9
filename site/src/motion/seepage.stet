// The water that a falling grain displaces has to climb through the sand above it. On its way it
// wanders from side to side and stirs the grains, so that heavy ones sink and light ones rise. That
// sorts the sands again at each turn, where they would otherwise mix into one dull color.
import ../rules/tank { Tank }
import ./dice { Dice }
import ./gravity { Gravity }

const wander_chance = 0.9
const stirred_reach = 5.0
const sifts_in_a_surge = 36
const steps_between_surges = 1200

// Takes a cell that water has just entered, and returns where that water ends up.
pub fn seep(
  x: Int,
  y: Int,
  edit tank: Tank,
  gravity: Gravity,
  step: Int,
  edit dice: Dice,
) -> (Int, Int) {
  down = gravity.down
  if tank.at(x - down.dx, y - down.dy) is not :grain(_) { return (x, y) }

  // A lone drop of water slips through without stirring much, so look for another near it.
  if is_surging(x, step) and tank.at(x + nearby(edit dice), y + nearby(edit dice)) == :water {
    for _ in 0..sifts_in_a_surge { tank.sift(x + nearby(edit dice), y + nearby(edit dice)) }
  }

  side = if dice.chance(0.5) { gravity.left } else { gravity.right }
  (side_x, side_y) = (x - side.dx, y - side.dy)
  is_buried = tank.at(side_x - down.dx, side_y - down.dy) is :grain(_)
  if is_buried and dice.chance(wander_chance) and tank.slip(side_x, side_y, side) {
    (side_x, side_y)
  } else {
    (x, y)
  }
}

// The stirring comes in surges, which travel slowly along the frame. A stream runs dark during one,
// and then pale with the light grains that were held back. That's what lays bands on a mountain.
fn is_surging(x: Int, step: Int) -> Bool {
  (step + x * 2) % steps_between_surges < steps_between_surges * 2 / 3
}

fn nearby(edit dice: Dice) -> Int {
  dice.between(-stirred_reach, stirred_reach).round().to_int_clamped()
}
