// The kinds of sand, from the heaviest and darkest to the lightest and palest.

// `weight` is what one grain adds to the load on a bubble. `fall_speed` is in cells for each step,
// in still water. `drift` is how much of a current's speed a grain takes on. `run` is how far the
// side of a heap spreads for each cell of its height, so light sands lie flatter.
pub table Sand | weight: Size | fall_speed: F64 | drift: F64 | run: F64 {
  iron         | 5            | 0.95            | 0.04       | 1.45
  garnet       | 4            | 0.75            | 0.2        | 1.55
  ochre        | 3            | 0.55            | 0.5        | 1.7
  quartz       | 2            | 0.4             | 0.8        | 1.9
  chalk        | 1            | 0.28            | 1.0        | 2.1
  mica         | 1            | 0.22            | 1.0        | 2.1
}
