// Which of a jelly's particles overhang its foot.
import ./filling
import ./lattice { Point, bottom_row_y, row_at }
import ./setup { Setup }

// Jelly in this many rows at the bottom, or in the lowest quarter, can touch the plate just by
// bulging.
const rows_near_plate = 4

// Says whether the particle that starts at this position has no part of the foot under it, and is
// high enough that it shouldn't ever rest on the plate.
pub fn overhangs(setup: Setup, start: [Int; 3]) -> Bool {
  point = filling.point_at(setup, start)
  top_y = 2 * setup.lattice.rows  // Points are in half cubes.
  is_high = row_at(point.y) >= rows_near_plate and 4 * point.y > top_y
  is_high and setup.lattice.layer_at(Point { ..point, y: bottom_row_y }) is none
}
