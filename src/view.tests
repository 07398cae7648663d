import ./dealer { deal }
import ./fixed
import ./material { Material }
import ./particle { Particle }

// With this, a character covers one particle across and two up.
const lens = Lens { column_width: spacing, depth: 3 }

// A particle in that column from the middle, and that row from the plate.
fn at(column: Int, row: Int) -> Particle {
  Particle { position: [column * spacing, plate.top + row * spacing + spacing / 2, 0] }
}

fn seen(particles: [Particle]) -> View { lens.draw(deal(particles, particles.size)) }

fn picture(particles: [Particle]) -> List<Text> {
  seen(particles).text.lines().map(line => Text(line[min(36, line.size)..min(41, line.size)]))
}

test "thicker jelly is darker, and higher jelly is drawn higher" {
  particles = [at(-1, 0), at(1, 0), at(1, 1), at(1, 1), at(0, 2)] + List.filled(9, at(0, 0))
  expect picture(particles) == ["  :", " :@o", "==^=="]
}

test "torn jelly is marked" {
  var torn = at(0, 0)
  torn.strain.deform([[fixed.one, 0, 0], [0, -9 * fixed.one / 10, 0], [0; 3]], Material {
    shear: 0,
    bulk: 0,
    creep: 0,
  })

  expect picture([torn, at(1, 0), at(-1, 0)]) == [" :x:", "==^=="]
}

test "the view follows the jelly, and counts what it leaves out" {
  expect picture([at(2, 0)]) == ["  :", "^===="]
  expect picture([at(500, 0)]) == ["  :", "====="]
  expect seen([at(0, 500)]).text.ends_with(" :\n(in the air)")
  expect seen([at(-100, 0), at(0, 0), at(100, 0), at(0, 100)]).hidden == 3
}
