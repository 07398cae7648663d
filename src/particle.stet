import ./blocks { Key, key_of }
import ./fixed { Fraction, one }
import ./material { LayerIndex, Strain }
import ./spline { cell_of }

// How many cells the grid reaches from the middle of the plate, in each direction.
pub const grid_reach = 1 << 20

pub type Coordinate = Int where -grid_reach * one <= it < grid_reach * one

// A speck of jelly. They all have the same mass. Axis 1, or y, points up.
pub data Particle {
  position: [Coordinate; 3],
  velocity: [Fraction; 3] = [0; 3],
  // Row a says how the velocity that it hands to the grid changes along axis a. That's the flow
  // around the particle, less its stress.
  affine: [[Fraction; 3]; 3] = [[0; 3]; 3],
  strain: Strain = Strain.at_rest(),
  layer: LayerIndex = 0,  // the one that it was set in, wherever it goes
}

// Returns the block that the particle is in.
pub inline fn Particle.block(self) -> Key {
  key_of(cell_of(@position[0]), cell_of(@position[1]), cell_of(@position[2]))
}

pub inline fn Particle.cell(self) -> [Int; 3] {
  [cell_of(@position[0]), cell_of(@position[1]), cell_of(@position[2])]
}
