import widgets/shortcuts { Keys }

pub table Tool | label: Str | shortcut: Keys | hint: Str {
  select       | "Select"   | "v"            | "Drag a seam, and watch the roll. Dashed seams are forced by the roll's width or a thin wall."
  room         | "Room"     | "r"            | "Drag out a room. Leave a small square for a wall, or touch another room to open into it."
  closet       | "Closet"   | "c"            | "Drag out a closet, and leave a small square for its wall."
  stairs       | "Stairs"   | "t"            | "Drag from the top of the stairs to the opposite corner, at the bottom."
  doorway      | "Doorway"  | "d"            | "Click a blue wall for a door, or drag along it for a wider opening."
  walkway      | "Walkway"  | "w"            | "Drag along a busy route, one straight leg at a time."
  seam         | "Seam"     | "s"            | "Click for a seam that runs with the pile, or drag the way that it should run."
}

// These are usually wanted several times in a row.
pub fn Tool.stays_in_hand(self) -> Bool { self is :doorway | :walkway }
