// A dessert's shape, written the slow and obvious way, for other tests to compare the real code
// with.
import random
import ./dessert { Dessert }

// Returns the layer that holds a point of the lattice. To keep lengths whole, they're multiplied by
// 2 * rows upward, and by `across` sideways.
pub fn layer_at(dessert: Dessert, across: Int, rows: Int, x: Int, y: Int, z: Int) -> Int? {
  (level, width) = (y * dessert.height(), i128(dessert.width()))
  var floor = 0
  for index, layer in dessert.layers {
    ceiling = floor + 2 * rows * layer.height
    if floor <= level < ceiling {
      // These are of the smallest centered circle and square that reach the point.
      (diameter_squared, side) = (width * width * (x * x + z * z), width * max(x.abs(), z.abs()))
      tall = ceiling - floor
      wide = i128(across) * (layer.bottom * tall + (layer.top - layer.bottom) * (level - floor))
      is_inside = match layer.outline {
        :round => diameter_squared * tall * tall <= wide * wide
        :square => side * tall <= wide
      }

      return if is_inside and diameter_squared >= (layer.hole * across).pow(2) {
        index
      } else {
        none
      }
    }

    floor = ceiling
  }

  none
}

// A dessert of up to four layers. Its sizes are so small that points often fall on its edges.
pub fn any_dessert(seed: u64) -> Dessert {
  var rng = random.new(seed), file = "", below_top = 12, below_hole = 0
  for left in reverse 0..1 + rng.below(4) {
    bottom = below_hole + 1 + rng.below(12 - below_hole)
    top = if left == 0 and rng.below(3) == 0 { 0 } else { 1 + rng.below(12) }
    hole = if top > 0 and rng.below(2) == 0 {
      rng.below(min(below_top, min(bottom, top)))
    } else {
      0
    }

    file.add("{["round", "square"][rng.below(2)]} {1 + rng.below(6)} {bottom} {top}")
    file.add(if hole > 0 { " hole {hole}\n" } else { "\n" })
    (below_top, below_hole) = (top, hole)
  }

  dessert.parse("", file)
}
