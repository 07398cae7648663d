// The even lattice that a jelly's particles start on, and which of its points have jelly.
//
// The box around a mould or a dessert is cut into `across` by `rows` by `across` cubes, and each
// cube's center is a point. Points are measured in half cubes from the middle of the box's base, so
// that they're whole numbers, and neighbors are 2 apart. Upward, y is 1, 3, 5 and so on, and the
// box's top is at 2 * rows. Sideways, x and z run from 1 - across to across - 1.
import ./material { LayerIndex }
import ./mould { Mould }
import ./section { Depths, Section }

pub data Point { x: Int, y: Int, z: Int }

// Rows are counted from 0, at the bottom.
pub fn row_at(y: Int) -> Int { y / 2 }

pub const bottom_row_y = 1

// A mould is asked about each point, while a dessert has been cut into a section for each row.
pub type Solid = mould(Mould) | dessert(List<Section>)

// Its two methods are all that has to know which kind of solid it has.
pub data Lattice { across: Int, rows: Int, solid: Solid }

// Returns none if there's no jelly at that point.
pub inline fn Lattice.layer_at(self, point: Point) -> LayerIndex? {
  Point { x, y, z } = point
  match @solid {
    :mould(mould) => if mould.has_point(@across, @rows, x, y, z) { 0 } else { none }
    :dessert(sections) => {
      section = sections[row_at(y)]
      if section.has_point(x, z) { section.layer } else { none }
    }
  }
}

// Returns a range of z that has all of the jelly at that x and y.
pub inline fn Lattice.depths(self, x: Int, y: Int) -> Depths {
  match @solid {
    :mould(_) => Depths { near: 0, far: @across }
    :dessert(sections) => sections[row_at(y)].depths(x)
  }
}
