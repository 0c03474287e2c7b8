// Lays out the templates on paper, at full size.
import ../cutting/pattern { Pattern }
import ./packing { Across, Down, Slot, is_neat, pack, sheet_height, sheet_width }
import ./template { Template }

// `slots[i]` is where `small[i]` goes. A large template has sheets of its own, to tape together.
type Printout { small: List<Template>, slots: List<Slot>, large: List<Template> }
  claim @slots.size == @small.size
  claim every i, slot in @slots {
    slot.width == @small[i].width and slot.height == @small[i].height
  }
  claim is_neat(@slots)

fn fits_a_sheet(template: Template) -> Bool {
  template.width <= sheet_width and template.height <= sheet_height
}

spec fn bearing(templates: [Template], number: Int) -> Int {
  templates.count(each => each.number == number)
}

proof fn are_numbered_once(templates: [Template], number: Int) {
  require every i, each in templates { each.number == i + 1 }
  claim bearing(templates, number) == Int(1 <= number <= templates.size)

  if templates.size > 0 { are_numbered_once(templates[..templates.size - 1], number) }
}

fn Printout.new(pattern: Pattern) -> Printout {
  // Every piece has one template, and there are no others.
  claim is_permutation(result.small + result.large, pattern.pieces.map(piece => template.of(piece)))
  claim every number: Int {
    bearing(result.small, number) + bearing(result.large, number)
      == Int(1 <= number <= pattern.pieces.size)
  }

  templates = pattern.pieces.map(piece => template.of(piece))
  prove every number: Int {
    bearing(templates, number) == Int(1 <= number <= templates.size)
  } by {
    are_numbered_once(templates, number)
  }

  small = templates.filter(fits_a_sheet).sorted_by(each => -each.width * each.height)
  slots = pack(small.map(each => (Across(each.width), Down(each.height))))
  Printout { small, slots, large: templates.filter(each => not fits_a_sheet(each)) }
}

// A template, and where the corner of its box is from the corner of the sheet.
pub data Placed { template: Template, x: Int, y: Int }

// Which sheet of a large template this is. Rows and columns count from 1.
pub data Tile { row: Int, rows: Int, column: Int, columns: Int }

pub data Sheet { placed: List<Placed>, tile: Tile? = none }

// A large template is counted at its first sheet.
spec fn Sheet.copies(self, number: Int) -> Int {
  is_continued = @tile is some(tile) and (tile.row != 1 or tile.column != 1)
  if is_continued { 0 } else { @placed.count(placed => placed.template.number == number) }
}

spec fn copies(sheets: [Sheet], number: Int) -> Int { sheets.sum(sheet => sheet.copies(number)) }

spec fn Placed.is_on_paper(self) -> Bool {
  0 <= @x <= sheet_width - @template.width and 0 <= @y <= sheet_height - @template.height
}

spec fn Placed.is_clear_of(self, other: Placed) -> Bool {
  @x + @template.width <= other.x
    or other.x + other.template.width <= @x
    or @y + @template.height <= other.y
    or other.y + other.template.height <= @y
}

// No two boxes overlap, and none hangs off the paper unless it goes on to other sheets.
spec fn Sheet.is_tidy(self) -> Bool {
  every later, placed in @placed {
    (@tile is not none or placed.is_on_paper())
      and every earlier in 0..later { @placed[earlier].is_clear_of(placed) }
  }
}

// The sheet has just this template, moved up and left by whole sheets, and says which part it is.
spec fn Sheet.is_tile_of(self, template: Template, row: Int, column: Int) -> Bool {
  @placed.size == 1
    and identical(@placed[0].template, template)
    and @placed[0].x == -column * sheet_width
    and @placed[0].y == -row * sheet_height
    and @tile is some(tile)
    and tile.row == row + 1
    and tile.column == column + 1
}

spec fn has_every_tile(sheets: [Sheet], template: Template) -> Bool {
  every row in 0..template.height.ceil_div(sheet_height) {
    every column in 0..template.width.ceil_div(sheet_width) {
      any sheet in sheets { sheet.is_tile_of(template, row, column) }
    }
  }
}

// The sheets that the page draws.
pub fn of(pattern: Pattern) -> List<Sheet> {
  // Each piece's number is on them once, and no other number is.
  claim every number: Int {
    copies(result, number) == Int(1 <= number <= pattern.pieces.size)
  }

  // Whatever bears a number is that piece's template.
  claim every sheet in result {
    every placed in sheet.placed {
      any piece in pattern.pieces { identical(placed.template, template.of(piece)) }
    }
  }

  // Nothing is lost under another template, or off the edge of the paper.
  claim every sheet in result { sheet.is_tidy() }
  claim every sheet in result {
    every placed in sheet.placed {
      sheet.tile is none or has_every_tile(result, placed.template)
    }
  }

  printout = Printout(pattern)
  (packed, tiled) = (printout.shared_sheets(), tiled_sheets(printout.large))
  prove every each in printout.large { has_every_tile(packed + tiled, each) }
  packed + tiled
}

fn Printout.shared_sheets(self) -> List<Sheet> {
  claim every number: Int { copies(result, number) == bearing(@small, number) }
  claim every sheet in result { sheet.tile is none and sheet.is_tidy() }
  claim every sheet in result {
    every placed in sheet.placed {
      any each in @small { identical(placed.template, each) }
    }
  }

  var sheets = List<Sheet>()
  for i, slot in @slots {
    invariant every sheet in sheets { sheet.tile is none and sheet.is_tidy() }
    invariant every number: Int { copies(sheets, number) == bearing(@small[..i], number) }
    invariant every at, sheet in sheets {
      every placed in sheet.placed {
        any j in 0..i { @slots[j].sheet == at and identical(placed, @placed(j)) }
      }
    }

    sheets.grow_to(slot.sheet + 1, Sheet { placed: [] })
    sheets[slot.sheet].placed.push(@placed(i))
  }

  sheets
}

fn Printout.placed(self, index: Int) -> Placed {
  Placed { template: @small[index], x: @slots[index].x, y: @slots[index].y }
}

fn tiled_sheets(large: [Template]) -> List<Sheet> {
  claim every number: Int { copies(result, number) == bearing(large, number) }
  claim every each in large { has_every_tile(result, each) }
  claim every sheet in result {
    sheet.is_tidy() and every placed in sheet.placed {
      any each in large { identical(placed.template, each) }
    }
  }

  var sheets = List<Sheet>()
  for each in large { sheets.append(tiles_of(each)) }
  sheets
}

fn tiles_of(template: Template) -> List<Sheet> {
  claim every number: Int { copies(result, number) == Int(template.number == number) }
  claim has_every_tile(result, template)
  claim every sheet in result {
    sheet.is_tidy() and every placed in sheet.placed { identical(placed.template, template) }
  }

  (rows, columns) = (template.height.ceil_div(sheet_height), template.width.ceil_div(sheet_width))
  var sheets = List<Sheet>()
  for row in 0..rows {
    for column in 0..columns {
      invariant every number: Int {
        copies(sheets, number) == Int(row + column > 0 and template.number == number)
      }

      sheets.push(Sheet {
        placed: [Placed { template, x: -column * sheet_width, y: -row * sheet_height }],
        tile: Tile { row: row + 1, rows, column: column + 1, columns },
      })
    }
  }

  sheets
}
