import ./plain

const jelly = Material { shear: one / 16, bulk: one / 4, creep: one / 20 }
const tick = one / 1024

// Lengthens the jelly along x, or shortens it, while keeping its volume.
fn pull(rate: Fraction) -> Gradient { [[rate, 0, 0], [0, -rate / 2, 0], [0, 0, -rate / 2]] }

fn swell(rate: Fraction) -> Gradient { [[rate, 0, 0], [0, rate, 0], [0, 0, rate]] }

// Puts fresh jelly through each flow in turn, for its number of steps.
fn after(stages: [(Gradient, Int)]) -> Strain {
  var strain = Strain.at_rest()
  for (flow, steps) in stages {
    for _ in 0..steps { strain.deform(flow, jelly) }
  }

  strain
}

test "a small strain pulls back, however long it's held, and leaves no trace" {
  held = after([(pull(tick), 100), (pull(0), 1000)])
  expect held.stress(jelly)[0][0] == 2 * 100 * tick / 16
  expect after([(pull(tick), 100), (pull(0), 1000), (pull(-tick), 100)]) == Strain.at_rest()
}

test "a larger strain creeps, so that the old shape is no longer the resting one" {
  returned = after([(pull(tick), 350), (pull(0), 1000), (pull(-tick), 350)])
  expect not returned.is_torn
  expect returned.stress(jelly)[0][0] < -one / 100
}

test "overstretched jelly tears, and holds nothing once the tear has opened" {
  var torn = each(
    after([(swell(1), 1), (pull(tick), 700)]),
    after([(swell(1), 1), (pull(3 * one / 4), 1)]),
    after([(swell(tick), 100)]),
  )
  expect torn.is_torn

  torn.deform(swell(one / 32), jelly)
  expect torn.stress(jelly) == [[0; 3]; 3]
}

test "jelly that's squashed flows without tearing, however fast" {
  expect not after([(swell(-tick), 10), (pull(-tick), 2000)]).is_torn
  expect not after([(swell(-tick), 10), (pull(-one / 2), 5)]).is_torn
}

test "a tear pushes back once its gap has closed" {
  expect after([(swell(tick), 100), (swell(-tick), 100)]).stress(jelly) == [[0; 3]; 3]
  expect after([(swell(tick), 100), (swell(-tick), 110)]).stress(jelly)[1][1] < 0
}

test "a strain turns with the jelly" {
  // A quarter turn takes 1,608 of these steps, and carries the x axis onto the y or the z axis.
  axis = each(1, 2)
  var spin: Gradient = [[0; 3]; 3]
  spin[0][axis] = tick
  spin[axis][0] = -tick

  before = after([(pull(tick), 100)]).stress(jelly)
  halfway = after([(pull(tick), 100), (spin, 804)]).stress(jelly)
  turned = after([(pull(tick), 100), (spin, 1608)]).stress(jelly)
  expect (halfway[0][axis] - before[0][0] * 3 / 4).abs() < before[0][0] / 100
  expect (turned[axis][axis] - before[0][0]).abs() < before[0][0] / 100
}

test "spinning about any axis doesn't change a strain's size" (x: i8, y: i8, z: i8) {
  (a, b, c) = (Int(x) * 128, Int(y) * 128, Int(z) * 128)
  skew: Gradient = [[tick, tick, -tick], [0, -tick, 2 * tick], [0, 0, 0]]
  before = after([(skew, 50)]).shear.size_squared()
  turned = after([(skew, 50), ([[0, a, b], [-a, 0, c], [-b, -c, 0]], 300)]).shear.size_squared()
  expect (turned - before).abs() < before / 100
}

test "crushing it is an overflow" { expect after([(swell(-tick), 400)]) fails Fault.crushed }

test "a ripple that grows with every step is stopped before it tears anything" {
  var strain = Strain.at_rest(), swing = one / 100
  strain.deform(swell(swing / 2), jelly)
  loop {
    swing = -swing * 21 / 20
    strain.deform(swell(swing), jelly) catch fault {
      expect fault == :unstable and not strain.is_torn
      return
    }
  }
}

test "no flow takes the shear past its largest" (flows: List<Gradient>, material: Material) {
  var strain = Strain.at_rest()
  for flow in flows {
    strain.deform(flow, material) catch _ { return }
    expect strain.shear.size_squared().isqrt() <= largest_shear + 8  // It's rounded.
    _ = strain.stress(material)
  }
}

test "each step is the plain material's, from gentle flows to violent ones" (
  seed: u64,
  material: Material,
) {
  largest = each(one / 100, one / 12, one / 2)
  var strain = Strain.at_rest()
  for particle in plain.cloud(seed, 40, 1, largest) {
    expected = plain.deformed(strain, particle.affine, material) catch fault {
      var spoiled = copy strain
      expect spoiled.deform(particle.affine, material) fails fault
      continue
    }

    strain.deform(particle.affine, material)
    expect strain == expected and strain.stress(material) == plain.stress_of(strain, material)
  }
}
