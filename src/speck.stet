// What's kept of a particle from one step to the next, in 32 bytes: its strain, its layer, and
// where it is in its cell. Its velocity and its flow have gone to the grid by then.
import ./fixed { fraction_bits, one }
import ./material { LayerIndex, Strain, most_layers }

// From the top, each number has an entry of the shear in 24 bits, and then these:
//   0: the swelling's low 16 bits, and x
//   1: the low 16 bits of how far it's drawn out, and y
//   2: its layer, whether it's torn, the rest of how far it's drawn out, and z
//   3: another entry of the shear, and the rest of the swelling
pub type Speck = [Int; 4]

// How far a particle is from the start of its cell, along one axis.
pub type Inside = Int where 0 <= it < one

// Keeps only the part of the position that's inside a cell.
pub inline fn pack(position: [Int; 3], strain: Strain, layer: LayerIndex) -> Speck {
  // A speck gives back what was packed.
  claim strain_of(result) == strain and is_torn(result) == strain.is_torn
  claim layer_of(result) == layer
  claim every axis in 0..3 { inside(result, axis) == position[axis].floor_mod(one) }

  Strain { shear, swelling, drawn_out, is_torn } = strain
  [
    field(shear.xx, 40, 24) | field(swelling, 24, 16) | field(position[0], 0, fraction_bits),
    field(shear.yy, 40, 24) | field(drawn_out, 24, 16) | field(position[1], 0, fraction_bits),
    field(shear.xy, 40, 24)
      | field(layer, 33, 5)
      | (if is_torn { torn_bit } else { 0 })
      | field(drawn_out >> 16, 24, 8)
      | field(position[2], 0, fraction_bits),
    field(shear.xz, 40, 24) | field(shear.yz, 16, 24) | field(swelling >> 16, 0, 16),
  ]
}

pub inline fn inside(speck: Speck, axis: Int) -> Inside { speck[axis] & (one - 1) }

pub inline fn is_torn(speck: Speck) -> Bool { speck[2] & torn_bit != 0 }

pub inline fn layer_of(speck: Speck) -> LayerIndex { (speck[2] >> 33) & (most_layers - 1) }

pub inline fn strain_of(speck: Speck) -> Strain {
  Strain.of_numbers([
    speck[0] >> 40,
    speck[1] >> 40,
    speck[2] >> 40,
    speck[3] >> 40,
    (speck[3] <<% 24) >> 40,
    ((speck[3] <<% 55) >> 55) * (1 << 16) + ((speck[0] >> 24) & 0xffff),
    ((speck[2] >> 8) & 0xff_0000) + ((speck[1] >> 24) & 0xffff),
    Int(is_torn(speck)),
  ])
}

const torn_bit = 1 << 32

// Puts a number's low bits at a place.
inline fn field(n: Int, place: Int, bits: Int) -> Int {
  (n <<% place) & (((1 << bits) - 1) <<% place)
}
