// Cuts a dessert into the lattice's rows. Points are in half cubes, as lattice.stet explains.
//
// Nothing is rounded before it's compared, so the points don't depend on where layers are split.
import ./dessert { Dessert, Layer, Outline }
import ./material { LayerIndex }

// One row. `outer` and `inner` are the squares of how far its outside and its hole's wall are from
// the middle.
pub data Section { layer: LayerIndex, outline: Outline, outer: Size, inner: Size }

// Returns a section for each row, from the plate upward.
pub fn cut(dessert: Dessert, across: Int, rows: Int) -> List<Section> {
  (width, height) = (dessert.width(), dessert.height())
  List.filled_by(rows, row => {
    (index, up) = locate(dessert.layers, (2 * row + 1) * height, 2 * rows)
    layer = dessert.layers[index]
    tall = 2 * rows * layer.height
    here = i128(layer.bottom) * (tall - up) + i128(layer.top) * up
    Section {
      layer: index,
      outline: layer.outline,
      outer: Size(squared(here * across) / squared(i128(width) * tall)),
      inner: (layer.hole * across).pow(2).ceil_div(width * width),
    }
  })
}

// Returns the layer that holds a level, and how far up that layer it is. A millimeter is `scale`.
fn locate(layers: [Layer], level: Size, scale: Size) -> (Int, Int) {
  // A level that's at a joint is in the upper layer.
  claim 0 <= result.0 < layers.size and 0 <= result.1 < scale * layers[result.0].height
  claim level == scale * layers[..result.0].sum(layer => Int(layer.height)) + result.1

  var up = level
  for index, layer in layers {
    if up < scale * layer.height { return (index, up) }
    up -= scale * layer.height
  }

  panic("every row is below the top of the dessert")
}

fn squared(n: i128) -> i128 { n * n }

pub fn Section.has_point(self, x: Int, z: Int) -> Bool {
  distance = x * x + z * z
  reach = match @outline {
    :round => distance
    :square => max(x * x, z * z)
  }

  reach <= @outer and distance >= @inner
}

// A range of distances from the middle, to the front or the back.
pub data Depths { near: Size, far: Int }

pub fn Depths.has(self, z: Int) -> Bool { @near <= z.abs() <= @far }

// Returns where the jelly is along one line. A thin shell or a spire fills so little of its box
// that asking about every point could take hours.
pub fn Section.depths(self, x: Int) -> Depths {
  claim every z: i32 { result.has(z) == @has_point(x, z) }

  if x * x > @outer { return Depths { near: 0, far: -1 } }
  Depths {
    near: if x * x >= @inner { 0 } else { (@inner - x * x - 1).isqrt() + 1 },
    far: match @outline {
      :round => (@outer - x * x).isqrt()
      :square => @outer.isqrt()
    },
  }
}

pub fn Section.count_points(self, across: Int) -> Size {
  var count: Size = 0
  for x in 1 - across..across by 2 {
    Depths { near, far } = @depths(x)
    if near <= far {
      count += points_within(far, across) - points_within(near - 1, across)
    }
  }

  count
}

// A line's points are all odd or all even, and are two apart.
fn points_within(depth: Int, across: Int) -> Int {
  if depth < 0 { 0 } else { depth + (depth + across) % 2 }
}

test points_within {
  -1, 5 => 0
  0, 5  => 1
  1, 5  => 1
  5, 5  => 5
  0, 4  => 0
  1, 4  => 2
  4, 4  => 4
}
