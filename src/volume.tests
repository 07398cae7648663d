import ./dessert

fn volume_of(file: Str) -> Volume { Volume.of(dessert.parse("", file).layers) }

fn milliliters_of(file: Str) -> Int { volume_of(file).milliliters() }

test milliliters_of {
  "square 100 100 100"                => 1000
  "square 90 100 0"                   => 300
  "round 40 80 0"                     => 67
  "round 40 160 140 hole 50"          => 629
  "square 100 100 100 hole 50"        => 804
  "square 1 1 1"                      => 0
  "square 499 1 1"                    => 0
  "square 500 1 1"                    => 1
  "square 75 10 0"                    => 3
  "square 5 10 10\nsquare 5 10 10"    => 1
  "round 10000 10000 10000"           => 785_398_163
  "round 10000 10000 10000 hole 9999" => 157_072
}

test "the largest volume that pi goes into is right to its last digit" {
  expect volume_of("round 10000 10000 10000").twelfths == 9_424_777_960_769_379_715_387
}

type Small = Int where 1 <= it <= 40

test "splitting a layer doesn't change its volume at all" (low: Small, high: Small, slope: Small) {
  (outline, hole) = (each("round", "square"), each("", "hole 7"))
  (middle, top) = (8 + slope * low, 8 + slope * (low + high))
  expect volume_of("{outline} {low + high} 8 {top} {hole}")
    == volume_of("{outline} {low} 8 {middle} {hole}\n{outline} {high} {middle} {top} {hole}")
}

expect Volume.of_cubes(8, 500) == volume_of("square 1 1 1")
