// Helpers that several files of tests share.
import ./rules/grid { cell_count, width }
import ./rules/sand { Sand }
import ./rules/tank { Tank }
import ./world { World }

pub fn tank_with(sand_at: fn(Int, Int) -> Sand?) -> Tank {
  Tank.new(List.filled_by(cell_count, at => sand_at(at % width, at / width)))
}

// Where the grains of a sand are, from the top row down.
pub fn places_of(sand: Sand, tank: Tank) -> List<(Int, Int)> {
  var places = List<(Int, Int)>()
  for at, cell in tank.cells {
    if cell == :grain(sand) { places.push((at % width, at / width)) }
  }

  places
}

pub fn run_for(edit world: World, seconds: Int) {
  for _ in 0..seconds * 60 { world.step() }
}
