// Side views in text. The darker a character is, the more jelly there is behind it.
import ./filling { spacing }
import ./plate
import ./setup { Setup }
import ./share { Share }

const columns = 77
const most_rows = 24

// A jelly that's just been turned out fills one of these, which leaves it room to fall or spread.
const mould_rows = 14
const mould_columns = 44

const shades = ".:+oO@"

// The view of a jelly that's further off the plate than this many rows leaves the plate out.
const widest_gap = 4

// How much jelly is behind a character, as the area of it that each particle covers.
data Cover { whole: Int = 0, torn: Int = 0 }

// A character is twice as tall as it's wide. `depth` is how many particles deep the darkest one is.
pub data Lens { column_width: Int, depth: Int }

pub fn Lens.fitting(setup: Setup) -> Lens {
  by_width = (setup.lattice.across * spacing).ceil_div(mould_columns)
  by_height = (setup.lattice.rows * spacing).ceil_div(2 * mould_rows)
  Lens { column_width: max(by_width, by_height), depth: setup.lattice.across }
}

pub data View { text: Text, hidden: Int }  // hidden counts the particles that are out of the frame

// The view follows the jelly, and a ^ marks the middle of the plate.
pub fn Lens.draw(self, jelly: [Share]) -> View {
  require jelly.any(share => share.size() > 0)

  (width, height) = (@column_width, 2 * @column_width)
  var column_sum = 0, lowest = Int.max_value()
  each_particle(jelly, (position, _) => {
    column_sum += position[0] / width
    lowest = min(lowest, position[1])
  })

  center = column_sum / jelly.sum(share => share.size())
  left = center * width - columns * width / 2
  is_airborne = lowest - plate.top > widest_gap * height
  bottom = if is_airborne { lowest - spacing / 2 } else { plate.top }

  var covers = List.filled(most_rows, [Cover {}; columns]), hidden = 0
  each_particle(jelly, (position, is_torn) => {
    // Each particle is drawn as a square. One that has settled into the plate is drawn on top of
    // it.
    x = position[0] - left - spacing / 2
    y = max(position[1] - bottom - spacing / 2, 0)
    if x + spacing <= 0 or x >= columns * width or y >= most_rows * height { hidden += 1 }
    each_overlap(y, height, most_rows, (row, tall) => {
      each_overlap(x, width, columns, (column, wide) => {
        edit cover = covers[row][column]
        if is_torn { cover.torn += tall * wide } else { cover.whole += tall * wide }
      })
    })
  })

  var text = ""
  for row in reverse covers {
    line = row.map(cover => @shade(cover)).utf8_lossy()
    if not (text.is_empty() and line.is_blank()) { text.add("{line.trim_end()}\n") }
  }

  text.add(if is_airborne { "(in the air)" } else { plate_line(columns / 2 - center) })
  View { text, hidden }
}

inline fn each_particle(jelly: [Share], visit: fn([Int; 3], Bool)) {
  for share in jelly {
    share.each_particle((_, position, is_torn) => visit(position, is_torn))
  }
}

const whole_side = 256

// Visits the rows or columns that a particle's side crosses, with how many 256ths of each it
// covers.
fn each_overlap(start: Int, size: Int, count: Int, visit: fn(Int, Int)) {
  end = start + spacing
  for at in max(start.floor_div(size), 0)..min(end.ceil_div(size), count) {
    covered = min(end, (at + 1) * size) - max(start, at * size)
    visit(at, (covered * whole_side).ceil_div(size))
  }
}

fn Lens.shade(self, cover: Cover) -> u8 {
  total = cover.whole + cover.torn
  if total == 0 { return ' ' }
  if 4 * cover.torn >= total { return 'x' }
  shades[min(total * shades.size / (@depth * whole_side * whole_side), shades.size - 1)]
}

fn plate_line(middle: Int) -> Text {
  if not (0 <= middle < columns) { return "=".repeat(columns) }
  "=".repeat(middle) + "^" + "=".repeat(columns - 1 - middle)
}
