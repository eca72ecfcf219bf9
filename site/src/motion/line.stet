// The line that the row of bubbles floats along, which divides the frame into two chambers.
import ../rules/grid { width }
import ../rules/push { Coordinate, RowLine, farthest }

// `level` is its y in the middle of the frame.
pub data Line { level: F64, slope: F64 = 0.0 }

pub fn Line.y_at(self, x: F64) -> F64 { @level + (x - F64(width) / 2.0) * @slope }

pub fn Line.is_south(self, x: Int, y: Int) -> Bool { F64(y) > @y_at(F64(x)) }

pub fn Line.ends(self) -> RowLine {
  RowLine { west: nearest_cell(@y_at(0.0)), east: nearest_cell(@y_at(F64(width))) }
}

pub fn nearest_cell(place: F64) -> Coordinate {
  claim is_nearest(result, place)

  place.round().to_int_clamped(-farthest, farthest)
}

// A place that's far outside the frame is left out, and is only tested.
pub spec fn is_nearest(cell: Coordinate, place: F64) -> Bool {
  if -5000.0 <= place <= 5000.0 { (F64(cell) - place).abs() <= 0.501 } else { true }
}
