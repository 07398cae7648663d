// Finds a layer that's too fine for the lattice, so that what's tested wouldn't be what was
// described.
import ./dessert { Layer }
import ./section { Section }
import ./volume { Volume }

pub table Flaw | explanation: Str {
  too_little   | "its particles would make under half of its volume"
  too_much     | "its particles would make over twice its volume"
  broken       | "it would have an empty row of particles, with jelly above that"
}

pub data TooFine { line: Int, flaw: Flaw }

pub fn TooFine.explanation(self) -> Text {
  "line {@line}: this layer is too fine for the lattice, since {@flaw.explanation}. Try more --particles."
}

data Row { layer: Int, particles: Size }

// Fails for the lowest such layer. `gap` is the particles' spacing, in micrometers.
pub fn check(layers: [Layer], sections: [Section], across: Int, gap: Size) {
  claim if succeeds {
    flaw_of.calls.size == layers.size and flaw_of never returned some(_)
  }

  rows =
    sections.map(section => Row { layer: section.layer, particles: section.count_points(across) })
  for index, layer in layers {
    if flaw_of(index, Volume.of([layer]), rows, gap) is some(flaw) {
      fail TooFine { line: layer.line, flaw }
    }
  }
}

fn flaw_of(layer: Int, volume: Volume, rows: [Row], gap: Size) -> Flaw? {
  spec filled =
    12 * rows.sum(row => if row.layer == layer { Int(row.particles) } else { 0 }) * gap * gap * gap
  spec is_cut = any low in 0..rows.size, high in low..rows.size {
    rows[low].layer == layer and rows[low].particles == 0 and rows[high].particles > 0
  }

  claim (result is none)
    == (volume.twelfths <= 2 * filled and filled <= 2 * volume.twelfths and not is_cut)

  // A layer that would be left out altogether is never let through.
  claim if result is none and volume.twelfths > 0 {
    any row in rows { row.layer == layer and row.particles > 0 }
  }

  cubes =
    Volume.of_cubes(rows.sum(row => if row.layer == layer { Int(row.particles) } else { 0 }), gap)
  if 2 * cubes.twelfths < volume.twelfths { return :too_little }
  if cubes.twelfths > 2 * volume.twelfths { return :too_much }
  highest = rows.find_last_where(row => row.particles > 0) else return none
  if rows[..highest].any(row => row.layer == layer and row.particles == 0) { :broken } else { none }
}
