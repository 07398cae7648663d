// The shapes that jelly can be set in, as it stands once it's turned out.

// Each has its usual width and height, in millimeters.
pub table Mould | width: Int | height: Int {
  dome          | 140        | 80
  ring          | 200        | 70
  cube          | 100        | 100
  tiers         | 140        | 150
  tower         | 80         | 180
  mushroom      | 140        | 120
}

// A mould fills a box that runs from -span to span across, and from 0 to span upward.
const span = 1 << 12

fn Mould.holds(self, x: Int, y: Int, z: Int) -> Bool {
  radius = (x * x + z * z).isqrt()
  match self {
    :dome => is_in_arch(radius, span, y, span)
    :ring => is_in_arch(radius - 2 * span / 3, span / 3, y, span)
    :cube => true
    :tiers => radius <= span - (4 * y / span) * span / 5
    :tower => radius <= span - y / 4
    :mushroom => if y < 3 * span / 5 {
      radius <= span / 2
    } else {
      is_in_arch(radius, span, y - 3 * span / 5, 2 * span / 5)
    }
  }
}

// Says whether a point is under half an ellipse.
fn is_in_arch(across: Int, half_width: Int, up: Int, height: Int) -> Bool {
  (across * height).pow(2) + (up * half_width).pow(2) <= (half_width * height).pow(2)
}

// Cuts the mould's box into `across` by `rows` by `across` cubes, and says whether one's center
// is in the mould. The center is in half cubes, from the middle of the box's base.
pub fn Mould.has_point(self, across: Int, rows: Int, x: Int, y: Int, z: Int) -> Bool {
  @holds(x * span / across, y * span / (2 * rows), z * span / across)
}

fn Mould.each_point(self, across: Int, rows: Int, visit: fn(Int, Int, Int)) {
  for y in 1..2 * rows by 2 {
    for x in 1 - across..across by 2 {
      for z in 1 - across..across by 2 {
        if @has_point(across, rows, x, y, z) { visit(x, y, z) }
      }
    }
  }
}

pub fn Mould.count_points(self, across: Int, rows: Int) -> Int {
  var count = 0
  @each_point(across, rows, (_, _, _) => { count += 1 })
  count
}
