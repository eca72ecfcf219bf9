// The line that the row of bubbles floats along, which divides the frame into two chambers.
import ../rules/grid { width }

// `level` is its y in the middle of the frame.
pub data Line { level: F64, slope: F64 = 0.0 }

pub fn Line.y_at(self, x: F64) -> F64 { @level + (x - F64(width) / 2.0) * @slope }

pub fn Line.is_south(self, x: Int, y: Int) -> Bool { F64(y) > @y_at(F64(x)) }
