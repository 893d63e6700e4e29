// The front of the shell is a grid of grains, which are numbered row by row from the top left.
import ./geometry { Point }

pub const half_width = 80
pub const half_height = 70
pub const columns = 2 * half_width + 1
pub const rows = 2 * half_height + 1
pub const grain_count = columns * rows

pub fn grain_at(x: Int, y: Int) -> Int { (y + half_height) * columns + x + half_width }

pub fn place_of(grain: Int) -> Point {
  Point { x: F64(grain % columns - half_width), y: F64(grain / columns - half_height) }
}

// A depth inside a cut is a whole number of these parts of a grain.
pub const parts_a_grain = 64
