// A cook's own dessert, and the file that describes it. Lengths are in millimeters.
import ./material { most_layers }
import ./ranges { Firmness, Length }

pub type Outline = round | square
pub type Width = Int where 0 <= it <= 10_000

pub data Layer {
  line: Int,  // of the file
  outline: Outline,
  height: Length,
  bottom: Length,  // its width changes evenly from this to `top`
  top: Width,
  hole: Width = 0,  // the diameter of a round shaft through it
  firmness: Firmness? = none,
}

// Its layers run from the plate upward.
pub type Dessert { pub readonly name: Text, pub readonly layers: List<Layer> }
  claim 1 <= @layers.size <= 32 and @layers.sum(layer => Int(layer.height)) <= 10_000
  claim holds_together(@layers)

// No hole cuts through its layer's side, and no layer stands on a point or drops through a hole.
spec fn holds_together(layers: [Layer]) -> Bool {
  (every layer in layers { layer.hole == 0 or layer.hole < min(layer.bottom, layer.top) })
    and every n in 1..layers.size {
      layers[n - 1].top > layers[n].hole and layers[n].bottom > layers[n - 1].hole
    }
}

pub fn Dessert.height(self) -> Length { height_of(@layers) }

pub fn Dessert.width(self) -> Length {
  claim every layer in @layers { layer.bottom <= result and layer.top <= result }
  claim any layer in @layers { layer.bottom == result or layer.top == result }

  widest = @layers.max_by(layer => max(layer.bottom, layer.top)) else panic("a dessert has layers")
  max(widest.bottom, widest.top)
}

fn height_of(layers: [Layer]) -> Int { layers.sum(layer => Int(layer.height)) }

pub table Mistake | explanation: Str {
  bad_outline     | "a layer starts with round or square"
  bad_height      | "the height has to be a whole number of mm, from 1 to 10000"
  bad_bottom      | "the width at the bottom has to be a whole number of mm, from 1 to 10000"
  bad_top         | "the width at the top has to be a whole number of mm, from 0 to 10000"
  bad_hole        | "the hole has to be a whole number of mm, from 1 to 10000"
  bad_firmness    | "the firmness has to be a whole number of pascals, from 1 to 10000000"
  stray_word      | "only hole and firmness can follow the widths, once each"
  wide_hole       | "the hole has to be narrower than both widths of its layer"
  on_a_point      | "the layer below ends in a point, so nothing can stand on it"
  falls_through   | "this layer's bottom has to be wider than the hole in the layer below"
  slips_over      | "this layer's hole has to be narrower than the top of the layer below"
  too_many        | "a dessert can have at most 32 layers"
  too_tall        | "a dessert can be at most 10000 mm tall"
}

pub const most_file_bytes = 1_000_000

pub type BadFile = bad_line(Int, Mistake) | no_layers | too_large

pub fn BadFile.explanation(self) -> Text {
  match self {
    :bad_line(line, mistake) => "line {line}: {mistake.explanation}"
    :no_layers => "the dessert's file has no layers"
    :too_large => "the dessert's file is too large, at over {most_file_bytes.with_commas()} bytes"
  }
}

const blanks = ascii_set(" \t")
const line_ends = ascii_set("\r\n")
const byte_order_mark: [u8; 3] = [0xef, 0xbb, 0xbf]

// It takes bytes, so that a comment can be in any encoding.
pub fn parse(name: Str, file: [u8]) -> Dessert {
  var layers = List<Layer>()
  text = (file.strip_prefix(byte_order_mark) else file).replace("\r\n", "\n")
  for at, line in text.split_in(line_ends).list() {
    (content, _) = line.cut('#')
    words = content.split_in(blanks).filter(word => not word.is_empty())
    if words.is_empty() { continue }
    stack(edit layers, parse_layer(at + 1, words)) catch mistake {
      fail BadFile.bad_line(at + 1, mistake)
    }
  }

  if layers.is_empty() { fail BadFile.no_layers }
  Dessert { name, layers }
}

fn parse_layer(line: Int, words: [[u8]]) -> Layer {
  var layer = Layer {
    line,
    outline: Outline.from_name(words[0].utf8_lossy()) else fail Mistake.bad_outline,
    height: length_at(words, 1, :bad_height),
    bottom: length_at(words, 2, :bad_bottom),
    top: Width.of(number_at(words, 3, :bad_top)) else fail Mistake.bad_top,
  }

  for at in 4..words.size by 2 {
    if words[at] == "hole" and layer.hole == 0 {
      layer.hole = length_at(words, at + 1, :bad_hole)
    } else if words[at] == "firmness" and layer.firmness is none {
      layer.firmness =
        some(Firmness.of(number_at(words, at + 1, :bad_firmness)) else fail Mistake.bad_firmness)
    } else {
      fail Mistake.stray_word
    }
  }

  layer
}

fn number_at(words: [[u8]], at: Int, mistake: Mistake) -> Int {
  words.get(at)?.parse_digits(10) else fail mistake
}

fn length_at(words: [[u8]], at: Int, mistake: Mistake) -> Length {
  Length.of(number_at(words, at, mistake)) else fail mistake
}

// Puts a layer on top of the others.
fn stack(edit layers: List<Layer>, layer: Layer) {
  proved require layers.size <= 32, holds_together(layers)

  // It's refused only if the dessert would break a rule, and is otherwise added just as it is.
  spec taller = old layers + [layer]
  claim succeeds
    == (taller.size <= 32
      and taller.sum(each => Int(each.height)) <= 10_000
      and holds_together(taller))
  claim if succeeds { layers == taller }

  if layer.hole > 0 and layer.hole >= min(layer.bottom, layer.top) { fail Mistake.wide_hole }
  if layers.last() is some(below) {
    if below.top == 0 { fail Mistake.on_a_point }
    if below.top <= layer.hole { fail Mistake.slips_over }
    if layer.bottom <= below.hole { fail Mistake.falls_through }
  }

  if layers.size == most_layers { fail Mistake.too_many }
  if Length.of(height_of(layers) + layer.height) is none { fail Mistake.too_tall }
  layers.push(layer)
}
