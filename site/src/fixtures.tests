// Tanks for tests to start from.
import ./grid { cell_count, width }
import ./sand { Sand }
import ./tank { Tank }

pub fn tank_with(sand_at: fn(Int, Int) -> Sand?) -> Tank {
  Tank.new(List.filled_by(cell_count, at => sand_at(at % width, at / width)))
}
