// What the screen shows.
import extra/term_ui as ui
import extra/tui { Frame, Style }
import ./app { App, Exported, Notice, Question, Refusal }
import ./chart { Field, Hour }
import ./export_files
import ./help
import ./keys
import ./map
import ./reading
import ./sidebar
import ./timeline { Timeline }
import ./words

const warning = Style { color: :red, bold: true }
const success = Style { color: :green }
const muted = Style { dim: true }

pub fn show(edit app: App) {
  problem_lines(app)
  ui.with_size((columns, rows) => ui.row(() => {
    has_sidebar = columns >= 3 * sidebar.width
    app.resize(if has_sidebar { columns - sidebar.width } else { columns }, rows)
    ui.canvas((edit frame) => draw_map(edit frame, app))
    if has_sidebar { sidebar.show(app.timeline.outlook.value, rows) }
  }))

  ui.canvas(height: :fixed(1), (edit frame) => draw_slider(edit frame, app.timeline))
  ui.label("{reading.describe(app.cursor)}  {beneath_cursor(app)}")
  hint_line(app)
  keys.handle(edit app)
  prompt_dialog(edit app)
  if app.is_showing_help and help.show() { app.is_showing_help = false }
}

fn problem_lines(app: App) {
  if app.save_problem is some(problem) { ui.label("NOT SAVED: {problem}", style: warning) }
  if app.export_problems.values().last() is some(problem) {
    hours = app.export_problems.map((hour, _) => "+{hour} h").join(", ")
    ui.label("NOT EXPORTED at {hours}: {problem}", style: warning)
  }
}

// The track shows two days at first, and grows by two when the hour or a turn is past its end.
fn draw_slider(edit frame: Frame, shown: Timeline) {
  (hour, turns) = (shown.hour, shown.chart.turn_hours())
  end = max(hour, turns.last() else 1).round_up(48)
  track = max(frame.columns - 18, 1)
  done = hour * (track - 1) / end
  label = (if hour == 0 { "Start" } else { "+{hour} h" }).pad_end(8)
  frame.put(0, 0, label, Style { bold: true })
  frame.append("━".repeat(done) + "●", Style { color: :cyan, bold: true })
  frame.append("{"─".repeat(track - 1 - done)}  +{end} h", muted)
  for turn in turns {
    at = turn * (track - 1) / end
    frame.put(label.size + at, 0, if at == done { "◉" } else { "◆" }, Style { color: :yellow })
  }
}

fn hint_line(app: App) {
  if app.notice is some(notice) {
    ui.with_size(height: :fit, (columns, _) => notice_line(notice, columns))
  } else if app.sketch is some(drawing) {
    ui.label("Drawing {drawing.tool.title}:  Space corner  Enter finish  Backspace back  Esc drop")
  } else {
    ui.label(
      "f fixed  d drifting  s shoal  c channel  [ ] hour  e export  ? keys  q quit",
      style: muted,
    )
  }
}

fn notice_line(notice: Notice, columns: Size) {
  match notice {
    :info(text) => ui.label(text, style: success)
    :warning(text) => ui.label(text, style: warning)
    :exported(done) => ui.label(export_message(done, columns), style: success)
  }
}

// The chart's name shrinks as far as a lone ellipsis. If that isn't enough, the label cuts the end.
fn export_message(done: Exported, columns: Size) -> Text {
  (start, endings) = ("Exported {done.tally} to ", export_files.endings(done.hour))
  room = max(columns - tui.display_width(endings), tui.display_width(start) + 1)
  tui.truncate(start + done.chart_name, room) + endings
}

// `refusal` is for an answer that can't be read.
data Wording { title: Text, request: Text, refusal: Text }

fn drift_wording(take title: Text, other_answer: Str) -> Wording {
  Wording {
    title,
    request: "Type its speed in knots and the direction that it drifts TOWARD, such as 0.4 135 or "
      + "0.4 SE. {other_answer}",
    refusal: "The speed is 0 to {chart.max_knots}, with up to two decimals, and the direction is "
      + "0 to 360 or N, NE, E and so on.",
  }
}

fn correction_wording(field: Field, hour: Hour) -> Wording {
  drift_wording(
    "Correct the ice under the cursor from {words.hour(field.drift_began(hour))}",
    if field.turns.is_empty() {
      "Or type fixed."
    } else {
      "Or type fixed, which holds from the start and drops all of its turns."
    },
  )
}

fn turn_wording(ice: Str, hour: Hour) -> Wording {
  drift_wording(
    "Turn {ice} from {words.hour(hour)}",
    if hour == 0 { "Later turns are kept." } else { "Or type none to remove this hour's turn." },
  )
}

const position_wording = Wording {
  title: "Go to a position",
  request: "Type a latitude and a longitude, such as 65 01.5N 24 30E or 65.025 24.5.",
  refusal: "That isn't a position on the chart, which reaches 85° north and south.",
}

fn wording_of(question: Question, shown: Timeline) -> Wording {
  match question {
    :drift_of_new(_) => drift_wording("How does this ice move?", "Or type fixed.")
    :drift_of(index) => correction_wording(shown.chart.fields[index], shown.hour)
    :turn_of(_) => turn_wording("the ice under the cursor", shown.hour)
    :turn_of_all => turn_wording("all drifting ice", shown.hour)
    :position => position_wording
  }
}

fn Wording.reason(self, refusal: Refusal) -> Text {
  match refusal {
    :unreadable => @refusal
    :turn_to_fixed => "A turn can't fix ice to the shore. A speed of 0 stops it, as in 0 N."
    :no_turn_to_remove => "There's no turn to remove at this hour."
  }
}

fn prompt_dialog(edit app: App) {
  edit asked = app.prompt else return
  wording = wording_of(asked.question, app.timeline)
  var is_submitted = false, is_canceled = false
  ui.dialog("prompt", wording.title, width: :fixed(58), () => {
    ui.text(wording.request)
    ui.row(gap: 1, () => {
      ui.label(">", style: Style { bold: true })
      is_submitted = ui.text_input("answer", edit asked.answer)
    })

    if asked.refusal is some(refusal) { ui.text(wording.reason(refusal), style: warning) }
    ui.label("Enter accept  Esc cancel", style: muted)
    is_canceled = ui.is_pressed(:escape)
  })

  if is_submitted { app.submit_answer() }
  if is_canceled { app.prompt = none }
}

fn draw_map(edit frame: Frame, app: App) {
  var picture = map.paint(app.timeline.outlook.value, app.viewport)
  if app.sketch is some(drawing) { map.paint_sketch(edit picture, drawing, app.cursor) }
  picture.copy_to(edit frame)
  cell = app.viewport.cell_of(app.cursor)
  frame.put(cell.column, cell.row, "╋", Style {
    color: map.lettering,
    background: map.sea,
    reverse: true,
  })
}

fn beneath_cursor(app: App) -> Text {
  now = app.timeline.outlook.forecast
  surface = chart.field_at(now.fields, app.cursor)
      .map(index => words.ice_until_turn(now.fields[index]))
    else "open water"
  if now.shoals.any(shoal => shoal.contains(app.cursor)) { "shoal, {surface}" } else { surface }
}
