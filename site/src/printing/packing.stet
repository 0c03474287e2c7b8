// Packs boxes onto sheets of paper. Everything is in whole millimeters.

// This much can be printed on both A4 and US Letter, under a heading.
pub const sheet_width = 190
pub const sheet_height = 236

pub type Across = Int where 1 <= it <= sheet_width
pub type Down = Int where 1 <= it <= sheet_height

pub data Slot { sheet: Int, x: Int, y: Int, width: Across, height: Down }

spec fn is_on_paper(slot: Slot) -> Bool {
  slot.sheet >= 0
    and slot.x >= 0
    and slot.x + slot.width <= sheet_width
    and slot.y >= 0
    and slot.y + slot.height <= sheet_height
}

spec fn are_apart(a: Slot, b: Slot) -> Bool {
  a.sheet != b.sheet
    or a.x + a.width <= b.x
    or b.x + b.width <= a.x
    or a.y + a.height <= b.y
    or b.y + b.height <= a.y
}

// No slot hangs off its sheet, or overlaps another.
pub spec fn is_neat(slots: [Slot]) -> Bool {
  every later, slot in slots {
    is_on_paper(slot) and every earlier in 0..later { are_apart(slots[earlier], slot) }
  }
}

// Gives each box a slot, in order. They pack best with the largest first.
pub fn pack(boxes: [(Across, Down)]) -> List<Slot> {
  claim result.size == boxes.size
  claim every i, slot in result { (slot.width, slot.height) == boxes[i] }
  claim is_neat(result)

  var slots = List<Slot>(), sheets = 0
  for (width, height) in boxes {
    invariant sheets >= 0 and every slot in slots { slot.sheet < sheets }

    slot = first_gap(slots, sheets, width, height)
      else Slot { sheet: sheets, x: 0, y: 0, width, height }
    sheets = max(sheets, slot.sheet + 1)
    slots.push(slot)
  }

  slots
}

// The first place on these sheets that has room for a box, just right of another or just below it.
fn first_gap(slots: [Slot], sheets: Int, width: Across, height: Down) -> Slot? {
  claim if result is some(gap) {
    gap.width == width
      and gap.height == height
      and is_on_paper(gap)
      and every slot in slots { are_apart(slot, gap) }
  }

  for sheet in 0..sheets {
    taken = slots.filter(slot => slot.sheet == sheet)
    corners =
      taken.flat_map(slot => [(slot.y, slot.x + slot.width), (slot.y + slot.height, slot.x)])
    for (y, x) in corners.sorted() {
      if not (0 <= x <= sheet_width - width and 0 <= y <= sheet_height - height) { continue }
      gap = Slot { sheet, x, y, width, height }
      if not taken.any(slot => overlap(slot, gap)) { return gap }
    }
  }

  none
}

fn overlap(a: Slot, b: Slot) -> Bool {
  max(a.x, b.x) < min(a.x + a.width, b.x + b.width)
    and max(a.y, b.y) < min(a.y + a.height, b.y + b.height)
}

test "a box goes in the first gap that fits it, even on an earlier sheet" {
  slots = pack([(100, 200), (190, 100), (90, 100), (90, 136), (100, 36), (190, 137)])
  expect slots.map(slot => (slot.sheet, slot.x, slot.y))
    == [(0, 0, 0), (1, 0, 0), (0, 100, 0), (0, 100, 100), (0, 0, 200), (2, 0, 0)]
}
