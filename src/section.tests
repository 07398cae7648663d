import ./dessert
import ./plain_dessert

// Draws the slice through the middle from the top down, with each point as its layer's number.
fn side_of(file: Str, across: Int, rows: Int) -> Text {
  cut(dessert.parse("", file), across, rows)
    .reversed()
    .map(section => line_of(section, across, 0))
    .join("\n")
}

fn line_of(section: Section, across: Int, z: Int) -> Text {
  List
    .filled_by(across, n => if section.has_point(2 * n + 1 - across, z) {
      "{section.layer + 1}"
    } else {
      Text(".")
    })
    .join("")
}

// The ends of the second row are exactly on the outside, and so are in the jelly.
test "layers are stacked and centered, and taper evenly around their holes" {
  expect side_of("round 20 130 90 hole 30\nsquare 10 70 70\nround 30 60 0", 13, 6) == """
    ......3......
    .....333.....
    ....33333....
    ...2222222...
    .1111...1111.
    11111...11111
    """
}

test "a square faces as the cube does, and its hole is round" {
  section = cut(dessert.parse("", "square 1 70 70 hole 50"), 7, 1)[0]
  expect [-6, -4, -2].map(z => line_of(section, 7, z)) == ["1111111", "11...11", "1.....1"]
}

test "a row that's centered on a joint is in the upper layer" {
  expect side_of("square 15 10 10\nsquare 15 10 10", 1, 3) == "2\n2\n1"
}

type Cubes = Int where 1 <= it <= 12

test "each row has exactly the plain version's points, and counts them" (
  seed: u64,
  across: Cubes,
  rows: Cubes,
) {
  shape = plain_dessert.any_dessert(seed)
  for row, section in cut(shape, across, rows) {
    var count = 0
    for x in 1 - across..across by 2 {
      for z in 1 - across..across by 2 {
        expected = plain_dessert.layer_at(shape, across, rows, x, 2 * row + 1, z)
        expect expected == if section.has_point(x, z) { section.layer } else { none }
        expect section.depths(x).has(z) == (expected is not none)
        count += Int(expected is not none)
      }
    }

    expect section.count_points(across) == count
  }
}
