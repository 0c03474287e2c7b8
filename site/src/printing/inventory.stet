// What there is to cut, and how much glass it takes.
import fields
import ../cutting/pattern { Pattern }
import ../design/glass { Glass }
import ../geometry/extent
import ./sheets

// The map is the first sheet that's printed.
pub const first_template_sheet = 2

// The sizes are in millimeters, of the narrowest strip that holds the template.
pub data Entry { number: Int, glass: Glass, length: Int, width: Int, sheet: Int, verdict: Text }
pub Entry is fields.Fields

pub fn entries(pattern: Pattern) -> List<Entry> {
  var listed = Map<Int, Entry>()
  for i, sheet in sheets.of(pattern) {
    for placed in sheet.placed {
      number = placed.template.number
      if listed.has(number) { continue }
      piece = pattern.piece(number) else panic("a template has no piece")
      size = extent.of(piece.remains.to_draw().points())
      listed[number] = Entry {
        number,
        glass: piece.glass,
        length: size.length.round().to_int_clamped(),
        width: size.width.round().to_int_clamped(),
        sheet: first_template_sheet + i,
        verdict: if piece.is_flagged() { "Flagged" } else { "Passes" },
      }
    }
  }

  listed.values().sorted_by(entry => entry.number)
}

// `area` is in square centimeters, with nothing added for waste.
pub data Stock { key glass: Glass, pieces: Int, area: F64 }

pub fn stock(pattern: Pattern) -> List<Stock> {
  Glass.all
    .map(glass => {
      pieces = pattern.pieces.filter(piece => piece.glass == glass)
      Stock {
        glass,
        pieces: pieces.size,
        area: pieces.sum(piece => piece.template().area()) / 100.0,
      }
    })
    .into_filtered(needed => needed.pieces > 0)
}
