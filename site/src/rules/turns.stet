// The owner's choice of when the frame turns itself over.

// `minutes` is the least time from one turn to the next that the frame makes by itself.
pub table Turns | label: Str         | minutes: Int? {
  soon          | "Soon"             | 0
  every_5       | "Every 5 minutes"  | 5
  every_10      | "Every 10 minutes" | 10
  every_30      | "Every 30 minutes" | 30
  never         | "Never"            | none
}

pub fn Turns.is_timed(self) -> Bool { self is not :soon | :never }
