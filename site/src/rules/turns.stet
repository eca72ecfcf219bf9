// The owner's choice of when the frame turns itself over.

pub table Turns | label: Str {
  soon          | "Soon"
  by_hand       | "Never"
}
