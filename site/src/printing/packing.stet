// Packs boxes onto sheets of paper, in shelves. Everything is in whole millimeters.

// This much can be printed on both A4 and US Letter, under a heading.
pub const sheet_width = 190
pub const sheet_height = 236

pub type Across = Int where 1 <= it <= sheet_width
pub type Down = Int where 1 <= it <= sheet_height

pub data Slot { sheet: Int, x: Int, y: Int, width: Across, height: Down }

spec fn is_on_paper(slot: Slot) -> Bool {
  slot.sheet >= 0
    and slot.x >= 0
    and slot.x + slot.width <= sheet_width
    and slot.y >= 0
    and slot.y + slot.height <= sheet_height
}

spec fn are_apart(a: Slot, b: Slot) -> Bool {
  a.sheet != b.sheet
    or a.x + a.width <= b.x
    or b.x + b.width <= a.x
    or a.y + a.height <= b.y
    or b.y + b.height <= a.y
}

// Gives each box a slot, in order. They pack best with the tallest first.
pub fn pack(boxes: [(Across, Down)]) -> List<Slot> {
  claim result.size == boxes.size
  claim every i, slot in result { (slot.width, slot.height) == boxes[i] and is_on_paper(slot) }
  claim every later in 0..result.size {
    every earlier in 0..later { are_apart(result[earlier], result[later]) }
  }

  var slots = List<Slot>()
  var sheet = 0, x = 0, shelf_top = 0, shelf_bottom = 0
  for (width, height) in boxes {
    invariant sheet >= 0 and x >= 0 and 0 <= shelf_top <= shelf_bottom
    invariant every slot in slots {
      slot.sheet < sheet
        or (slot.sheet == sheet
          and slot.y + slot.height <= shelf_bottom
          and (slot.y + slot.height <= shelf_top or slot.x + slot.width <= x))
    }

    if x + width > sheet_width { (x, shelf_top) = (0, shelf_bottom) }
    if shelf_top + height > sheet_height {
      (sheet, x, shelf_top, shelf_bottom) = (sheet + 1, 0, 0, 0)
    }

    slots.push(Slot { sheet, x, y: shelf_top, width, height })
    x += width
    shelf_bottom = max(shelf_bottom, shelf_top + height)
  }

  slots
}

test "boxes fill a shelf, then a sheet, and then the next sheet" {
  slots = pack([(100, 120), (90, 100), (1, 116), (190, 1)])
  expect slots.map(slot => (slot.sheet, slot.x, slot.y))
    == [(0, 0, 0), (0, 100, 0), (0, 0, 120), (1, 0, 0)]
}
