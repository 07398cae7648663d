// Draws the slice through the middle of a mould, from the top down.
fn section(mould: Mould) -> Text {
  var rows = List.filled(5, [u8('.'); 15])
  mould.each_point(15, 5, (x, y, z) => {
    if z == 0 { rows[4 - y / 2][(x + 14) / 2] = '#' }
  })

  rows.map(row => row.utf8_lossy()).join("\n")
}

test "each mould has its shape" {
  expect section(:dome) == """
    ....#######....
    ..###########..
    .#############.
    ###############
    ###############
    """
  expect section(:ring) == """
    .###.......###.
    .###.......###.
    #####.....#####
    #####.....#####
    #####.....#####
    """
  expect section(:tiers) == """
    ....#######....
    ...#########...
    ...#########...
    .#############.
    ###############
    """
  expect section(:mushroom) == """
    ...#########...
    ###############
    ....#######....
    ....#######....
    ....#######....
    """
}

test "a dome and a tower have the volumes that geometry gives" {
  // These are pi / 6 and pi / 4 * 37 / 48 of the box's 27,000.
  expect (Mould.dome.count_points(30, 30) - 14_137).abs() < 140
  expect (Mould.tower.count_points(30, 30) - 16_346).abs() < 160
  expect Mould.cube.count_points(30, 30) == 27_000
}

test "a mould is filled evenly, so the jelly doesn't start off leaning" {
  var sum_x = 0, sum_z = 0
  each(Mould.all).each_point(each(7, 8), 9, (x, _, z) => {
    sum_x += x
    sum_z += z
  })

  expect sum_x == 0 and sum_z == 0
}
