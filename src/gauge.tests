import ./dealer { deal }
import ./particle { Particle }

// A column of ten particles, from which `place` makes each one's x, y and z, given its height.
fn column(place: fn(Int) -> [Int; 3]) -> List<Share> {
  particles = List.filled_by(10, layer => {
    [x, y, z] = place(layer * spacing + spacing / 2)
    Particle { position: [x, y, z] }
  })

  deal(particles, 3)
}

test "it measures against the height in the mould, wherever that started" {
  gauge = Gauge.new(column(y => [0, y + 7 * spacing, 0]))
  expect gauge.read(column(y => [0, y, 0]))
    == Reading { height: 1000, rise: 947, sway: 0, lean: 0, torn: 0 }
  expect gauge.read(column(y => [5 * spacing, y / 2, 0]))
    == Reading { height: 526, rise: 473, sway: 0, lean: 0, torn: 0 }
  expect gauge.read(column(y => [-3 * y / 5, 0, 4 * y / 5]))
    == Reading { height: 52, rise: 0, sway: -568, lean: 946, torn: 0 }
}
