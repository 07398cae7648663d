type ShareCount = Int where 1 <= it <= 9
type Side = Int where 1 <= it <= 6

fn box(x: Int, y: Int, z: Int) -> List<[Int; 3]> {
  List.filled_by(x * y * z, n => [n % x - 2, n / x % y, n / (x * y) - 3])
}

fn drawn(cells: [[Int; 3]], share_count: Int) -> Territories {
  var territories = Territories.new(share_count)
  territories.draw(cells.map(cell => Tally.of(cell, 1)))
  territories
}

test "each share gets an equal part of the cells" (share_count: ShareCount, sides: [Side; 3]) {
  cells = box(sides[0], sides[1], sides[2])
  territories = drawn(cells, share_count)
  for share_index in 0..share_count {
    owned = cells.count(cell => territories.owner(cell) == share_index)
    expect cells.size / share_count <= owned <= cells.size.ceil_div(share_count)
  }
}

test "a tower is cut into floors, and a slab into quarters" {
  tower = drawn(box(2, 16, 2), 4)
  for cell in box(2, 16, 2) { expect tower.owner(cell) == cell[1] / 4 }

  slab = drawn(box(4, 1, 6), 4)
  for [x, y, z] in box(4, 1, 6) {
    expect slab.owner([x, y, z]) == 2 * Int(z >= 0) + Int(x >= 0)
  }
}

test "the corners of the grid have owners, even with no jelly" {
  corners = [[-grid_reach; 3], [grid_reach - 1; 3]]
  expect corners.map(cell => drawn(corners, 2).owner(cell)) == [0, 1]
  expect corners.all(cell => 0 <= drawn([], 3).owner(cell) < 3)
}

test "a census tallies each cell once" {
  var census = Census.new()
  for cell in [[1, 0, 0], [0, 0, 0], [1, 0, 0], [-1, 5, 0]] { census.add(cell) }
  expect census.particles == 4
  expect census.into_tallies()
    == [Tally.of([0; 3], 1), Tally.of([1, 0, 0], 2), Tally.of([-1, 5, 0], 1)]
}

test "a cut only turns if the jelly is much longer another way" {
  var territories = drawn(box(2, 8, 2), 2)
  territories.draw(box(8, 7, 2).map(cell => Tally.of(cell, 1)))
  expect territories.cuts[1].axis == 1
  territories.draw(box(8, 4, 2).map(cell => Tally.of(cell, 1)))
  expect territories.cuts[1].axis == 0
}

test "a split is where sorting would put it" (cells: List<(i8, u8)>, wanted: u16) {
  var tallies = cells.map(((y, particles)) => Tally.of([0, y, 0], particles))
  at = split(edit tallies, 1, wanted)
  heights = tallies.map(tally => tally.cell[1])
  expect heights[..at].sorted() == heights.sorted()[..at]
    and heights.get(at) == heights.sorted().get(at)
  expect at == tallies.size or tallies[..at].sum(tally => Int(tally.work)) >= wanted
  expect at == 0 or tallies[..at - 1].sum(tally => Int(tally.work)) < wanted
}
