// The panel beside the map: how each channel stands at this hour, and what the map's marks mean.
import extra/term_ui as ui
import extra/tui { Color, Run, Style }
import ./earth
import ./map
import ./route { Route }
import ./timeline { Outlook }
import ./words

pub const width = 26
const legend_rows = 6

pub fn show(outlook: Outlook, rows: Size) {
  ui.column(width: :fixed(width), () => {
    ui.panel("Channels", height: :fill, () => {
      if outlook.routes.is_empty() {
        ui.text("None yet. Outline the ice, then press c to draw a channel through it.")
      }

      // Only so many lines can be seen, however many gaps there are.
      for line in summary(outlook).first_items(rows) { ui.label(line.text, style: line.style) }
    })

    if rows >= 3 * legend_rows { ui.panel("Key", height: :fixed(legend_rows), () => legend()) }
  })
}

fn summary(outlook: Outlook) -> List<Run> {
  var lines = List<Run>()
  for channel, way in outlook.routes {
    gaps = way.gaps()
    state = if gaps.is_empty() { "whole" } else { "usable" }
    lines.push(Run {
      text: "C{channel + 1} {words.distance(usable_metres(way))} {state}",
      style: Style { color: :green, bold: true },
    })

    for index, (line, gap) in gaps {
      lines.push(Run {
        text: " G{index + 1} {words.distance(earth.metres(line))} {words.label(gap)}",
        style: Style { color: if gap.needs_detour() { :red } else { :yellow } },
      })
    }
  }

  lines
}

fn usable_metres(way: Route) -> Int {
  way.legs.filter(leg => leg.passage is :usable(_)).sum(leg => earth.metres(leg.line))
}

fn legend() {
  legend_row(area("/ /", map.fixed_paint), "fixed", mark("⠶⠶⠶", map.usable_color), "usable")
  legend_row(area(" ↗ ", map.drifting_paints[0]), "drift", mark("×××", map.gap_color), "gap")
  legend_row(area("+ +", map.shoal_paint), "shoal", mark("###", map.closed_color), "closed")
  legend_row(
    mark("   ", map.sea),
    "water",
    Run { text: "!!!", style: Style { color: map.lettering, background: map.danger_color } },
    "on shoal",
  )
}

fn legend_row(take left: Run, left_name: Str, take right: Run, right_name: Str) {
  ui.styled_text(
    [left, Run { text: " {left_name}  " }, right, Run { text: " {right_name}" }],
    wraps: false,
  )
}

fn area(take text: Text, paint: map.Paint) -> Run {
  Run { text, style: Style { color: paint.pattern, background: paint.background } }
}

fn mark(take text: Text, color: Color) -> Run {
  Run { text, style: Style { color, background: map.sea } }
}
