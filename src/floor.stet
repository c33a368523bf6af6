// The floor is a grid of spots, seen from above.

pub const max_dancers = 16

// Spots are numbered in reading order, so this is row * columns + column.
pub type Spot = Size

// Directions are as they appear on the page.
pub table Facing | arrow: Str {
  up             | "^"
  right          | ">"
  down           | "v"
  left           | "<"
}

// Where one dancer is standing, and which way they're facing.
pub data Stance { spot: Spot, facing: Facing }

pub data Floor { rows: Size, columns: Size }
