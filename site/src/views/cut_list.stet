// The glass to buy, and a row for each piece.
import extra/data_table { column }
import ../cutting/pattern { Pattern }
import ../focus
import ../printing/inventory
import ./glass_picker { Swatch }

pub view CutList(pattern: Pattern) {
  live columns = [
    column("number", "Piece", width: 76),
    column("glass", "Glass", width: 116),
    column("length", "Length", width: 90, numeric: true),
    column("width", "Width", width: 84, numeric: true),
    column("sheet", "Sheet", width: 78, numeric: true),
    column("verdict", "Verdict", width: 100),
  ]
  live table = data_table.table(
    inventory.entries(pattern),
    entry => "{entry.number}",
    @columns,
    is_paged: false,
  )

  <div class="cut-list">
    <h2>"Glass " <small>"before waste"</small></h2>
    <ul class="stock">
      for needed in inventory.stock(pattern) {
        <li>
          <Swatch glass={needed.glass}/>
          <b>"{needed.glass.label} "</b>
          <span>"{needed.pieces.with_noun("piece")}, {needed.area.to_fixed(0)} cm²"</span>
        </li>
      }
    </ul>
    <data_table.Table table={@table} label="Pieces" cards={false} class="pieces">
      view cell(entry, field) {
        match field {
          "number" => <button
            class="link"
            aria-label="Piece {entry.number}"
            on.click={focus.pick(:piece(entry.number))}
          >
            "{entry.number}"
          </button>
          "glass" => <span><Swatch glass={entry.glass}/>" {entry.glass.label}"</span>
          "length" => "{entry.length} mm"
          "width" => "{entry.width} mm"
          "verdict" => <span class.danger={pattern.piece(entry.number)?.is_flagged() == true}>
            {entry.verdict}
          </span>
          else => "{@table.cell_text(entry, field)}"
        }
      }
    </data_table.Table>
  </div>
}
