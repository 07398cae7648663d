fn layers_of(file: [u8]) -> List<Layer> { parse("", file).layers }

fn refusal_of(file: Str) -> BadFile? {
  _ = parse("", file) catch refusal { return refusal }
  none
}

test "a file lists its layers from the plate upward" {
  crown = parse(
    "crown.txt",
    """
      round 40 160 140 hole 50 firmness 12000
      square 30 90 170
      round 20 80 0   # a point
      """,
  )

  expect crown.width() == 170 and crown.height() == 90
  expect crown.layers == [
    Layer {
      line: 1,
      outline: :round,
      height: 40,
      bottom: 160,
      top: 140,
      hole: 50,
      firmness: 12_000,
    },
    Layer { line: 2, outline: :square, height: 30, bottom: 90, top: 170 },
    Layer { line: 3, outline: :round, height: 20, bottom: 80, top: 0 },
  ]
}

test "spacing, comments, line ends and the order of hole and firmness make no difference" {
  file = each(
    "\nround 4 9 8 firmness 7 hole 5\n",
    "# round 1 1 1\n \tround\t4  9 \t8 hole 5 firmness 7#hole 6",
    " \t\r\nround 4 9 8 hole 5 firmness 7\r\n\r\n",
    "\u{feff}\nround 04 9 8 hole 5 firmness 7 # crème brûlée\r\n",
  )

  expect layers_of(file) == layers_of("\nround 4 9 8 hole 5 firmness 7")
}

test "a comment ends at a bare carriage return" {
  layers = layers_of("round 40 80 80 # the stem\rround 20 150 150\r\rround 30 80 80\r")
  expect layers.map(layer => (layer.line, Int(layer.height))) == [(1, 40), (2, 20), (4, 30)]
}

test "a comment needn't be UTF-8" {
  expect layers_of(concat(["round 4 9 8 # cr", [u8(0xe8)], "me"])) == layers_of("round 4 9 8")
}

test refusal_of {
  ""                                   => :no_layers
  "# nothing\n \n"                     => :no_layers
  "Round 1 1 1"                        => :bad_line(1, :bad_outline)
  "\n# two\r\n\noval 1 1 1\nround"     => :bad_line(4, :bad_outline)
  "# one\r\r\n\n\roval 1 1 1"          => :bad_line(5, :bad_outline)
  "round"                              => :bad_line(1, :bad_height)
  "round 0 1 1"                        => :bad_line(1, :bad_height)
  "round +1 1 1"                       => :bad_line(1, :bad_height)
  "round 1.5 1 1"                      => :bad_line(1, :bad_height)
  "round 10001 1 1"                    => :bad_line(1, :bad_height)
  "round 99999999999999999999 1 1"     => :bad_line(1, :bad_height)
  "round 1 0 1"                        => :bad_line(1, :bad_bottom)
  "round 1 10001 1"                    => :bad_line(1, :bad_bottom)
  "round 1 1 # 1"                      => :bad_line(1, :bad_top)
  "round 1 1 -0"                       => :bad_line(1, :bad_top)
  "round 1 1 10001"                    => :bad_line(1, :bad_top)
  "round 1 9 9 hole"                   => :bad_line(1, :bad_hole)
  "round 1 9 9 hole 0"                 => :bad_line(1, :bad_hole)
  "round 1 9 9 firmness 0"             => :bad_line(1, :bad_firmness)
  "round 1 9 9 firmness 5,000"         => :bad_line(1, :bad_firmness)
  "round 1 9 9 firmness 10000001"      => :bad_line(1, :bad_firmness)
  "round 1 9 9 9"                      => :bad_line(1, :stray_word)
  "round 1 9 9 hole 1 hole 1"          => :bad_line(1, :stray_word)
  "round 1 9 9 firmness 1 firmness 1"  => :bad_line(1, :stray_word)
  "round 1 9 8 hole 8"                 => :bad_line(1, :wide_hole)
  "square 1 8 9 hole 8"                => :bad_line(1, :wide_hole)
  "round 1 9 0 hole 1"                 => :bad_line(1, :wide_hole)
  "round 1 9 0\nround 1 9 9"           => :bad_line(2, :on_a_point)
  "round 1 9 9 hole 6\n\nsquare 1 6 9" => :bad_line(3, :falls_through)
  "round 1 9 6\nround 1 9 9 hole 6"    => :bad_line(2, :slips_over)
  "round 9999 9 9\nround 2 9 9\noval"  => :bad_line(2, :too_tall)
  "round 1 1 1\rround 1 1 1"           => none
  "round 1 9 9 hole 6\nround 1 7 0"    => none
  "round 1 9 7\nround 9999 9 9 hole 6" => none
  "round 1 1 10000 firmness 10000000"  => none
  "square 10000 10000 10000 hole 9999" => none
}

test "a dessert can have 32 layers, and no more" {
  expect layers_of("round 1 1 1\n\n".repeat(32)).size == 32
  expect refusal_of("round 1 1 1\n\n".repeat(40)) == :bad_line(65, :too_many)
}

test "any bytes after a layer leave it as it is, or are refused at a later line" (tail: List<u8>) {
  file = concat(["round 4 9 8", each("#", "\n", "\nround 1 ", "\nsquare 5 5 5 hole "), tail])
  layers = layers_of(file) catch refusal {
    expect refusal is :bad_line(line, _) and line > 1
    return
  }

  expect layers[0] == Layer { line: 1, outline: :round, height: 4, bottom: 9, top: 8 }
}

type Line = layer | layer_with_comment | comment | spaces | empty
type LineEnd = line_feed | carriage_return | both
type Lines = List<(Line, LineEnd)> where it.size <= 31

test "every layer that's written is read, with its line, however the lines end" (lines: Lines) {
  var file = "", expected = List<Int>()
  for at, (line, end) in lines {
    text = match line {
      :layer => "round 1 9 9"
      :layer_with_comment => "round 1 9 9 # a layer"
      :comment => "# round 1 9 9"
      :spaces => " \t"
      // Otherwise the two line ends would be written as one.
      :empty => if file.ends_with("\r") and end == :line_feed { " " } else { "" }
    }

    file.add(text)
    file.add(["\n", "\r", "\r\n"][Int(end)])
    if line is :layer | :layer_with_comment { expected.push(at + 1) }
  }

  expect layers_of(file + "round 1 9 9").map(layer => layer.line) == expected + [lines.size + 1]
}
