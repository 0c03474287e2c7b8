// The templates, on sheets that print at full size.
import browser
import icons { Icon }
import ../cutting/pattern { Pattern }
import ../geometry/svg
import ../patterns
import ../printing/drawing
import ../printing/inventory { first_template_sheet }
import ../printing/packing { sheet_height, sheet_width }
import ../printing/sheets { Placed, Sheet }
import ./markings { NumbersAndRings, unit_of }

const heading_height = 16

pub view Templates(pattern: Pattern) {
  live pages = sheets.of(pattern)
  live count = @pages.size + 1

  <div class="actions">
    <p>
      "{pattern.pieces.size.with_noun("template")} and a map, on {@count} sheets of A4 or Letter. Print at 100%, and check the ruler."
    </p>
    <button class="primary" disabled={not patterns.is_current} on.click={Window.print()}>
      <Icon name={icons.printer}/>"Print"
    </button>
    <button
      disabled={not patterns.is_current}
      on.click={Files.download(File([drawing.file_of(pattern)], "window.svg"))}
    >
      <Icon name={icons.download}/>"Full-size SVG"
    </button>
  </div>
  <div class="sheets" tabindex="0" role="group" aria-label="Sheets">
    <Paper number={1} count={@count} title="Map of the window, not to scale">
      <WindowMap pattern={pattern}/>
    </Paper>
    for i, sheet in @pages key i {
      <Paper number={first_template_sheet + i} count={@count} title={title_of(sheet)}>
        if sheet.tile is not none {
          <rect class="join" width={sheet_width} height={sheet_height}/>
        }
        for placed in sheet.placed key placed.template.number { <Outline placed={placed}/> }
      </Paper>
    }
  </div>
}

fn title_of(sheet: Sheet) -> Text {
  tile = sheet.tile else return "Each number stands upright in the window"
  template = sheet.placed[0].template
  "Piece {template.number}: row {tile.row} of {tile.rows}, column {tile.column} of {tile.columns}. Join on the dashes"
}

view Paper(number: Int, count: Int, title: Str, children: view()) {
  <svg
    class="sheet"
    viewBox="0 {-heading_height} {sheet_width} {sheet_height + heading_height}"
    role="img"
    aria-label="Sheet {number}"
  >
    <text class="heading" y="-10">"Sheet {number} of {count}"</text>
    <text class="note" y="-4">{title}</text>
    <g transform="translate({sheet_width - 51} -10)">
      <path class="ruler" d="M0 -2.5V0H50V-2.5M10 0v-1.5M20 0v-1.5M30 0v-1.5M40 0v-1.5"/>
      <text class="note" x="25" y="5" text-anchor="middle">"50 mm"</text>
    </g>
    <svg width={sheet_width} height={sheet_height}>children()</svg>
  </svg>
}

view WindowMap(pattern: Pattern) {
  live frame = pattern.design.frame

  <svg viewBox={svg.view_box(@frame.bounds().grown(4.0))} width={sheet_width} height={sheet_height}>
    for piece in pattern.pieces {
      <path
        class="glass"
        class.flagged={piece.is_flagged()}
        d={svg.shape(piece.outline)}
        style.--glass={piece.glass.color}
        stroke-width={unit_of(@frame)}
      />
    }
    <NumbersAndRings pattern={pattern} number_height={12.0} ring_radius={7.0}/>
  </svg>
}

view Outline(placed: Placed) {
  live template = placed.template

  <g class="template" transform="translate({placed.x} {placed.y})">
    <path
      class="glass"
      class.flagged={@template.is_flagged}
      d={svg.shape(@template.shape)}
      style.--glass={@template.glass.color}
      stroke-width="0.25"
    />
    for i, mark in @template.marks key i {
      <circle class="fault" cx={mark.middle.x} cy={mark.middle.y} r={mark.radius}/>
    }
    <g transform="translate({@template.middle.x} {@template.middle.y}) rotate({@template.up.right().angle().to_degrees()})">
      <text class="label number" font-size={@template.number_height}>"{@template.number}"</text>
      if @template.has_no_glass {
        <text class="label" y="10.5" font-size="2.8">"NO GLASS LEFT"</text>
      } else if @template.shape.clearance(@template.middle) > 10.0 {
        <text class="label" y="7.2" font-size="2.8">
          {if @template.is_flagged { "FLAGGED" } else { @template.glass.label }}
        </text>
      }
    </g>
  </g>
}
