// The true volume of a dessert's layers, with integers only.
import ./dessert { Layer }

// It's in twelfths of a cubic micrometer, rounded down. Only one that pi goes into is rounded at
// all.
pub data Volume { twelfths: i128 }

// This is one of pi's best fractions. Any whole number under its divisor gives the same product
// with both, once that's rounded down, and no dessert comes to a twentieth of that.
const pi_dividend: i128 = 199_573_010_111_413_366_978_755
const pi_divisor: i128 = 63_526_062_133_920_493_691_074

const cubic_millimeter = 1_000_000_000
const milliliter = 1000 * cubic_millimeter

// It only rounds once, so the result doesn't depend on where the layers are split.
pub fn Volume.of(layers: [Layer]) -> Volume {
  var whole: i128 = 0, times_pi: i128 = 0
  for layer in layers {
    Layer { height, bottom, top, hole, .. } = layer
    taper = height * (bottom * bottom + bottom * top + top * top)
    match layer.outline {
      :square => whole += 4 * taper
      :round => times_pi += taper
    }

    times_pi -= 3 * height * hole * hole
  }

  curved = (times_pi * cubic_millimeter).mul_div(pi_dividend, pi_divisor, :floor)
    else panic("a dessert's volume fits")
  Volume { twelfths: whole * cubic_millimeter + curved }
}

// The side is in micrometers.
pub fn Volume.of_cubes(count: Int, side: Int) -> Volume {
  Volume { twelfths: i128(12) * count * side * side * side }
}

pub fn Volume.milliliters(self) -> Int {
  // It's the nearest, with halves rounded up.
  claim 12 * milliliter * result - 6 * milliliter <= @twelfths
    and @twelfths < 12 * milliliter * result + 6 * milliliter

  Int((@twelfths + 6 * milliliter).floor_div(12 * milliliter))
}
