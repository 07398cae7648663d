// Finds a layer that's too fine for the lattice, so that what's tested wouldn't be what was
// described.
import ./dessert { Layer }
import ./ranges { Firmness }
import ./section { Section }
import ./volume { Volume }

pub table Flaw | explanation: Str {
  too_little   | "its particles would make under half of its volume"
  too_much     | "its particles would make over twice its volume"
  broken       | "it would have an empty row of particles, with jelly above that"
  held_stiff   | "it's soft, and would be held stiff, with fewer than 7 rows of particles between far firmer jelly above and such jelly or the plate below"
}

pub data TooFine { line: Int, flaw: Flaw }

pub fn TooFine.explanation(self) -> Text {
  "line {@line}: this layer is too fine for the lattice, since {@flaw.explanation}. Try more --particles."
}

// A particle's nodes reach some rows up and down. So across fewer rows than this, jelly that's over
// so many times as firm carries the load right past a soft layer.
const fewest_soft_rows = 7
const far_firmer = 5

data Row { layer: Int, firmness: Firmness, particles: Size }

// Fails for the lowest such layer. `gap` is the particles' spacing, in micrometers.
pub fn check(layers: [Layer], firmnesses: [Firmness], sections: [Section], across: Int, gap: Size) {
  claim if succeeds {
    flaw_of.calls.size == layers.size and flaw_of never returned some(_)
  }

  rows = sections.map(section => Row {
    layer: section.layer,
    firmness: firmnesses[section.layer],
    particles: section.count_points(across),
  })

  for index, layer in layers {
    if flaw_of(index, Volume.of([layer]), rows, gap) is some(flaw) {
      fail TooFine { line: layer.line, flaw }
    }
  }
}

fn flaw_of(layer: Int, volume: Volume, rows: [Row], gap: Size) -> Flaw? {
  spec filled =
    12 * rows.sum(row => if row.layer == layer { Int(row.particles) } else { 0 }) * gap * gap * gap
  spec is_cut = any low in 0..rows.size, high in low..rows.size {
    rows[low].layer == layer and rows[low].particles == 0 and rows[high].particles > 0
  }

  spec solid = rows.filter(row => row.particles > 0)
  spec is_held = any at in 0..solid.size {
    solid[at].layer == layer and is_in_narrow_gap(solid, at)
  }

  claim (result is none)
    == (volume.twelfths <= 2 * filled
      and filled <= 2 * volume.twelfths
      and not is_cut
      and not is_held)

  // A layer that would be left out altogether is never let through.
  claim if result is none and volume.twelfths > 0 {
    any row in rows { row.layer == layer and row.particles > 0 }
  }

  cubes =
    Volume.of_cubes(rows.sum(row => if row.layer == layer { Int(row.particles) } else { 0 }), gap)
  if 2 * cubes.twelfths < volume.twelfths { return :too_little }
  if cubes.twelfths > 2 * volume.twelfths { return :too_much }
  highest = rows.find_last_where(row => row.particles > 0) else return none
  if rows[..highest].any(row => row.layer == layer and row.particles == 0) { return :broken }
  if is_held_stiff(layer, rows.filter(row => row.particles > 0)) { :held_stiff } else { none }
}

// There's a row over five times as firm above this one, and another or the plate below it, with
// fewer than 7 rows between those two. The plate is row -1.
spec fn is_in_narrow_gap(rows: [Row], at: Int) -> Bool {
  require 0 <= at < rows.size

  any below in -1..at, above in at + 1..rows.size {
    above - below - 1 < 7
      and rows[above].firmness > 5 * rows[at].firmness
      and (below == -1 or rows[below].firmness > 5 * rows[at].firmness)
  }
}

// A needle can have 100,000 rows, so this looks only at each row's near neighbors.
fn is_held_stiff(layer: Int, rows: [Row]) -> Bool {
  claim result == any at in 0..rows.size { rows[at].layer == layer and is_in_narrow_gap(rows, at) }

  for at, row in rows {
    if row.layer != layer { continue }
    limit = far_firmer * row.firmness
    for below in max(at + 1 - fewest_soft_rows, -1)..at {
      within_reach = rows[at + 1..min(below + 1 + fewest_soft_rows, rows.size)]
      is_held_below = below == -1 or rows[below].firmness > limit
      if is_held_below and within_reach.any(above => above.firmness > limit) { return true }
    }
  }

  false
}
