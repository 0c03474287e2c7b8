// Lays out the templates on paper, at full size.
import ../cutting/pattern { Pattern }
import ./packing { Across, Down, Slot, is_neat, pack, sheet_height, sheet_width }
import ./template { Template }

// `slots[i]` is where `small[i]` goes. A large template has sheets of its own, to tape together.
pub type Printout {
  pub readonly small: List<Template>,
  pub readonly slots: List<Slot>,
  pub readonly large: List<Template>,
}
  claim @slots.size == @small.size
  claim every i, slot in @slots {
    slot.width == @small[i].width and slot.height == @small[i].height
  }
  claim is_neat(@slots)

fn fits_a_sheet(template: Template) -> Bool {
  template.width <= sheet_width and template.height <= sheet_height
}

pub fn Printout.new(pattern: Pattern) -> Printout {
  // Every piece has one template, and there are no others.
  claim is_permutation(result.small + result.large, pattern.pieces.map(piece => template.of(piece)))

  templates = pattern.pieces.map(piece => template.of(piece))
  small = templates.filter(fits_a_sheet).sorted_by(each => -each.width * each.height)
  slots = pack(small.map(each => (Across(each.width), Down(each.height))))
  Printout { small, slots, large: templates.filter(each => not fits_a_sheet(each)) }
}

// A template, and where the corner of its box is from the corner of the sheet.
pub data Placed { template: Template, x: Int, y: Int }

// Which sheet of a large template this is. Rows and columns count from 1.
pub data Tile { row: Int, rows: Int, column: Int, columns: Int }

pub data Sheet { placed: List<Placed>, tile: Tile? = none }

pub fn Printout.sheets(self) -> List<Sheet> {
  var sheets = List<Sheet>()
  for i, slot in @slots {
    sheets.grow_to(slot.sheet + 1, Sheet { placed: [] })
    sheets[slot.sheet].placed.push(Placed { template: @small[i], x: slot.x, y: slot.y })
  }

  sheets + @large.flat_map(tiles_of)
}

fn tiles_of(template: Template) -> List<Sheet> {
  (rows, columns) = (template.height.ceil_div(sheet_height), template.width.ceil_div(sheet_width))
  var sheets = List<Sheet>()
  for row in 0..rows {
    for column in 0..columns {
      sheets.push(Sheet {
        placed: [Placed { template, x: -column * sheet_width, y: -row * sheet_height }],
        tile: Tile { row: row + 1, rows, column: column + 1, columns },
      })
    }
  }

  sheets
}
