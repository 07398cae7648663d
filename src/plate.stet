// The plate: level, endless and rough, but not sticky.
import ./fixed { one }
import ./spline { cell_of }

// The nodes with this y or less are in the plate. Particles feel a node from some way off, and come
// to rest as if on a surface that's half a cell above the highest one.
pub const top_node = 1
pub const top = one

// Says whether a particle at this height reaches a node in the plate, and so can be held up by it.
pub inline fn is_touched_from(y: Int) -> Bool { cell_of(y) <= top_node }

pub type NodeSpeed = Int where -8 * one <= it <= 8 * one

// Returns what's left of a node's velocity when it's in the plate. The friction's coefficient is 1:
// a node loses as much of its sideways speed as it had downward.
pub fn contact(x: NodeSpeed, y: NodeSpeed, z: NodeSpeed) -> [Int; 3] {
  claim never panics

  // The plate stops a node that moves into it, and lets go of one that doesn't.
  claim if y >= 0 { result == [x, y, z] } else { result[1] == 0 }

  // Friction never speeds a node up or turns it back.
  claim min(x, 0) <= result[0] <= max(x, 0) and min(z, 0) <= result[2] <= max(z, 0)

  if y >= 0 { return [x, y, z] }
  sideways = (x * x + z * z).isqrt()
  if sideways <= -y { return [0, 0, 0] }
  [x * (sideways + y) / sideways, 0, z * (sideways + y) / sideways]
}

test contact {
  30, 5, -40   => [30, 5, -40]
  30, -10, -40 => [24, 0, -32]
  30, -50, -40 => [0, 0, 0]
  0, -1, 0     => [0, 0, 0]
}
