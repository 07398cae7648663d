import ./dessert
import ./section

// The lattice is 10 mm, and fills a box of 100 by 100 by 100 mm.
fn refusal_of(file: Str) -> TooFine? {
  own = dessert.parse("", file)
  firmnesses: List<Firmness> = own.layers.map(layer => layer.firmness else 5000)
  check(own.layers, firmnesses, section.cut(own, 10, 10), 10, 10_000) catch TooFine(fine) {
    return fine
  }

  none
}

test "a layer's particles have to make from half to twice its volume" {
  // The middle layer has one row in each of these.
  expect refusal_of("square 45 100 100\nsquare 5 100 100\nsquare 50 100 100") is none
  expect refusal_of("square 45 100 100\nsquare 4 100 100\nsquare 51 100 100")
    == TooFine { line: 2, flaw: :too_much }

  // The top one has two particles across, where there's room for nearly three.
  expect refusal_of("square 50 100 100\nsquare 50 28 28") is none
  expect refusal_of("square 50 100 100\nsquare 50 29 29") == TooFine { line: 2, flaw: :too_little }
}

test "exactly half is enough" {
  rows = [Row { layer: 0, firmness: 5000, particles: 4 }]
  expect flaw_of(0, Volume.of_cubes(8, 3), rows, 3) is none
  expect flaw_of(0, Volume { twelfths: Volume.of_cubes(8, 3).twelfths + 1 }, rows, 3) == :too_little
}

test "a layer that falls between two rows is refused, and the lowest is named" {
  expect refusal_of(
    "# glazed\nsquare 50 100 100\n\nsquare 1 100 100\nsquare 48 100 100\nround 1 9 9"
  ) == TooFine { line: 4, flaw: :too_little }
}

test "an empty row is refused only if there's jelly somewhere above it" {
  expect refusal_of("round 100 100 0") is none
  expect refusal_of("round 100 1 100") == TooFine { line: 1, flaw: :broken }
  expect refusal_of("round 50 100 1\nround 50 1 100") == TooFine { line: 1, flaw: :broken }
  expect refusal_of("round 50 100 1\nround 10 1 1\nround 40 90 90")
    == TooFine { line: 1, flaw: :broken }
  expect refusal_of("round 50 100 1\nround 50 1 1") == TooFine { line: 2, flaw: :too_little }
}

test "a soft layer needs 7 rows under jelly that's over five times as firm" {
  expect refusal_of("square 70 100 100 firmness 1\nsquare 30 100 100") is none
  expect refusal_of("square 60 100 100 firmness 1000\nsquare 40 100 100") is none
  expect refusal_of("square 60 100 100 firmness 999\nsquare 40 100 100")
    == TooFine { line: 1, flaw: :held_stiff }

  // Nothing holds a soft topping from above.
  expect refusal_of("square 90 100 100\nsquare 10 100 100 firmness 1") is none
}

test "splitting a soft layer doesn't change its gap" {
  soft = "square 10 100 100 firmness 1\n"
  expect refusal_of("square 10 100 100\n{soft.repeat(7)}square 20 100 100") is none
  expect refusal_of("square 10 100 100\n{soft.repeat(6)}square 30 100 100")
    == TooFine { line: 2, flaw: :held_stiff }
}

test "a row with no particles neither holds a soft layer nor widens its gap" {
  // The firm layer's only row is empty, so it's the one that's named.
  expect refusal_of("square 40 100 100\nsquare 50 100 100 firmness 1\nround 10 1 1")
    == TooFine { line: 3, flaw: :too_little }
  expect refusal_of("square 50 100 100 firmness 1\nround 30 1 1 firmness 1\nsquare 20 100 100")
    == TooFine { line: 1, flaw: :held_stiff }
}

test "the lowest layer that's too fine is named, whatever its flaw" {
  (glaze, filling) = ("square 1 100 100\n", "square 10 100 100 firmness 1\n")
  expect refusal_of("square 30 100 100\n{filling}square 30 100 100\n{glaze}square 29 100 100")
    == TooFine { line: 2, flaw: :held_stiff }
  expect refusal_of("square 30 100 100\n{glaze}square 29 100 100\n{filling}square 30 100 100")
    == TooFine { line: 2, flaw: :too_little }
}
