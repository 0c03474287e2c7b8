// The whole pattern as an SVG file at full size, to lay the pieces out on or to send to a cutter.
import markup
import ../cutting/pattern { Pattern, Piece }
import ../geometry/svg

pub fn file_of(pattern: Pattern) -> Text {
  paper = pattern.design.frame.bounds().grown(10.0)
  drawing: Html = """
    <svg xmlns="http://www.w3.org/2000/svg" width="{paper.size().x}mm" height="{paper.size().y}mm" viewBox="{svg.view_box(paper)}">
    <g id="lead" fill="none" stroke="#999" stroke-width="0.2">{pattern.pieces.map(lead_line)}</g>
    <g id="templates" fill="none" stroke-width="0.2">{pattern.pieces.map(cutting_line)}</g>
    <g id="numbers" font-family="sans-serif" text-anchor="middle" dominant-baseline="central">{pattern.pieces.map(number)}</g>
    </svg>
    """
  drawing.xml()
}

fn lead_line(piece: Piece) -> Html { "<path d='{svg.shape(piece.outline)}'></path>" }

fn cutting_line(piece: Piece) -> Html {
  outline = svg.shape(piece.remains.to_draw())
  if piece.is_flagged() {
    return "<path stroke='red' fill='#fdd' d='{outline}'></path>"
  }

  "<path stroke='black' d='{outline}'></path>"
}

fn number(piece: Piece) -> Html {
  (x, y) = (piece.middle.x.round_to(1), piece.middle.y.round_to(1))
  height = piece.number_height(10.0).round_to(1)

  // With no cutting line to show the flag, the number does.
  if piece.has_no_glass() {
    return "<text x='{x}' y='{y}' font-size='{height}' fill='red'>{piece.number}</text>"
  }

  "<text x='{x}' y='{y}' font-size='{height}'>{piece.number}</text>"
}
