// The state of the interface, and what the mate can do to it.
import ./chart { Channel, Chart, Drift, Field, Hour, last_hour }
import ./earth { Position }
import ./export
import ./outline { Outline }
import ./plane { Bounds, Point }
import ./sketch { Sketch, Tool }
import ./timeline { Timeline }
import ./typed
import ./viewport { Cell, Viewport }
import ./words

// An empty chart opens in the Bay of Bothnia, off Oulu.
const home = earth.point_at(Position { latitude: 65.0, longitude: 24.0 }) else panic("it's at sea")

pub type Question = drift_of_new(Outline) | drift_of(Size) | turn_of(Size) | turn_of_all | position

pub type Refusal = unreadable | turn_to_fixed | no_turn_to_remove

pub data Prompt { question: Question, answer: Text = "", refusal: Refusal? = none }

// A notice stays on the bottom line until the next key.
pub type Notice = info(Text) | warning(Text) | exported(Exported)

// `tally` is such words as "2 usable stretches and 1 gap".
pub data Exported { chart_name: Text, hour: Hour, tally: Text }

pub data App {
  timeline: Timeline,
  cursor: Point = home,
  viewport: Viewport = Viewport { center: home },
  sketch: Sketch? = none,
  prompt: Prompt? = none,
  notice: Notice? = none,
  // Why the latest change isn't in the chart's file.
  save_problem: Text? = none,
  // Why each hour's latest export failed. Its files may be missing, or be an earlier export's.
  export_problems: Map<Hour, Text> = Map(),
  // The keys can't reach the disk, so main does the export and clears this.
  wants_export: Bool = false,
  is_showing_help: Bool = false,
  is_playing: Bool = false,
  // The number of gaps that the cursor has visited at this hour.
  gaps_visited: Size = 0,
}

pub fn App.new(take drawn: Chart) -> App { App { timeline: Timeline.new(drawn) } }

pub fn App.tell(edit self, take text: Text) { @notice = :info(text) }

pub fn App.warn(edit self, take text: Text) { @notice = :warning(text) }

pub fn App.resize(edit self, columns: Size, rows: Size) {
  if (columns, rows) == (@viewport.columns, @viewport.rows) { return }
  had_no_room = @viewport.columns == 0 or @viewport.rows == 0
  (@viewport.columns, @viewport.rows) = (columns, rows)
  if had_no_room { @view_all() }
  @viewport.follow(@cursor)
}

pub fn App.view_all(edit self) {
  outlook = @timeline.outlook
  drifted = outlook.forecast.fields.flat_map(field => field.outline.corners)
    + outlook.reaches.flat_map(reaches => reaches.flat_map(reach => [
      reach.line.from,
      reach.line.to,
    ]))
  bounds =
    Bounds.around(@timeline.chart.corners() + drifted.map(earth.nearest_on_chart)) else return
  @viewport.fit(bounds)
  @cursor = bounds.middle()
}

pub fn App.move_cursor(edit self, columns: Int, rows: Int) {
  from = @viewport.cell_of(@cursor)
  to = @viewport.middle_of(Cell { column: from.column + columns, row: from.row + rows })

  // Going east or west keeps the latitude, and going north or south keeps the longitude.
  @cursor = earth.nearest_on_chart(Point {
    x: if columns == 0 { @cursor.x } else { to.x },
    y: if rows == 0 { @cursor.y } else { to.y },
  })

  @snap_to_corner()
  @viewport.follow(@cursor)
}

// The cursor lands on a corner that's in its cell, so that neighboring fields can share an edge
// exactly, with no sliver of water between them.
fn App.snap_to_corner(edit self) {
  cell = @viewport.cell_of(@cursor)
  corners =
    (if @sketch is some(drawing) { drawing.corners } else { [] }) + @timeline.chart.corners()
  @cursor = corners.first_where(corner => @viewport.cell_of(corner) == cell) else @cursor
}

pub fn App.zoom(edit self, steps: Int) { @viewport.zoom_on(@cursor, steps) }

// The hour stops at either end of the slider.
pub fn App.slide(edit self, hours: Int) {
  @timeline.go_to((@timeline.hour + hours).clamp(0, last_hour))
  @gaps_visited = 0
  if @timeline.hour == last_hour { @is_playing = false }
}

// After the last turn, this goes round to the first.
pub fn App.visit_next_turn(edit self) {
  hours = @timeline.chart.turn_hours()
  first = hours.first() else return @tell("There are no turns. Press w or W to add one.")
  next = hours.first_where(hour => hour > @timeline.hour) else first
  @is_playing = false
  @slide(next - @timeline.hour)
}

pub fn App.visit_next_gap(edit self) {
  gaps = @timeline.outlook.gaps()
  if gaps.is_empty() { return @tell("No channel has a gap at this hour.") }

  next = gaps[@gaps_visited % gaps.size]
  @gaps_visited += 1
  @cursor = earth.nearest_on_chart(next.line.bounds().middle())
  @viewport.follow(@cursor)
  @warn("{next.name}: {words.advice(next.gap)}.")
}

pub fn App.request_export(edit self) {
  if @timeline.chart.channels.is_empty() { return @warn("There's no channel to export.") }
  (@wants_export, @is_playing) = (true, false)
}

pub fn App.export_succeeded(edit self, take chart_name: Text) {
  _ = @export_problems.swap_remove(@timeline.hour)
  @notice = :exported(Exported { chart_name, hour: @timeline.hour, tally: export.tally(@timeline) })
}

pub fn App.export_failed(edit self, take reason: Text) { @export_problems[@timeline.hour] = reason }

pub fn App.begin_sketch(edit self, tool: Tool) {
  if @timeline.hour > 0 {
    return @warn("Shapes are drawn at the starting hour. Press 0 to go back to it.")
  }

  @is_playing = false
  @sketch = Sketch { tool, corners: [@cursor] }
}

pub fn App.add_corner(edit self) {
  edit drawing = @sketch else return
  if drawing.corners.last() != some(@cursor) { drawing.corners.push(@cursor) }
}

pub fn App.remove_corner(edit self) {
  edit drawing = @sketch else return
  _ = drawing.corners.pop()
  if drawing.corners.is_empty() { @sketch = none }
}

// A shape that's refused stays on the screen, to be mended.
pub fn App.finish_sketch(edit self) {
  drawing = @sketch else return
  points = drawing.ending_at(@cursor)
  @add_shape(drawing.tool, points) catch flaw { return @warn("Not yet: {flaw.message}.") }
}

fn App.add_shape(edit self, tool: Tool, points: [Point]) {
  match tool {
    :fixed_ice => {
      field = Field { outline: Outline.new(points) }
      @timeline.change((edit drawn) => drawn.fields.push(field))
    }
    :drifting_ice => {
      @prompt = Prompt { question: :drift_of_new(Outline.new(points)) }
      return
    }
    :shoal => {
      shoal = Outline.new(points)
      @timeline.change((edit drawn) => drawn.shoals.push(shoal))
    }
    :channel => {
      channel = Channel.of(points) else return @warn("Not yet: a channel needs two ends.")
      @timeline.change((edit drawn) => drawn.channels.push(channel))
    }
  }

  @sketch = none
}

// Erases the channel in the cursor's cell, or else the shoal or the field that's under the cursor.
pub fn App.erase(edit self) {
  if @timeline.hour > 0 {
    return @warn("Shapes are erased at the starting hour. Press 0 to go back to it.")
  }

  cell = Outline.new(@viewport.corners_of(@viewport.cell_of(@cursor))) catch _ {
    panic("a cell is a rectangle")
  }

  shapes = @timeline.chart
  if shapes.channels.find_last_where(channel => channel.legs().any(leg => cell.touches(leg)))
      is some(index) {
    @timeline.change((edit drawn) => drawn.channels.remove(index))
    @tell("Erased channel C{index + 1}. Press u to undo.")
  } else if shapes.shoals.find_last_where(shoal => shoal.contains(@cursor)) is some(index) {
    @timeline.change((edit drawn) => drawn.shoals.remove(index))
    @tell("Erased a shoal. Press u to undo.")
  } else if chart.field_at(shapes.fields, @cursor) is some(index) {
    @timeline.change((edit drawn) => drawn.fields.remove(index))
    @tell("Erased a field of ice. Press u to undo.")
  } else {
    @warn("There's nothing under the cursor to erase.")
  }
}

pub fn App.undo(edit self) {
  match @timeline.undo() {
    :done => @tell("Undone. Press r to redo.")
    :nothing_left => @warn("There's nothing to undo.")
    :needs_starting_hour =>
      @warn("Shapes are undone at the starting hour. Press 0 to go back to it.")
  }
}

pub fn App.redo(edit self) {
  match @timeline.redo() {
    :done => @tell("Redone.")
    :nothing_left => @warn("There's nothing to redo.")
    :needs_starting_hour =>
      @warn("Shapes are redone at the starting hour. Press 0 to go back to it.")
  }
}

pub fn App.ask_for_drift(edit self) {
  index = chart.field_at(@timeline.outlook.forecast.fields, @cursor)
    else return @warn("There's no ice under the cursor.")
  @ask_about_hour(:drift_of(index))
}

pub fn App.ask_for_turn(edit self) {
  fields = @timeline.outlook.forecast.fields
  index = chart.field_at(fields, @cursor) else return @warn("There's no ice under the cursor.")
  if fields[index].drift is none {
    return @warn("Shore-fixed ice can't turn. Press m to set it drifting.")
  }

  @ask_about_hour(:turn_of(index))
}

pub fn App.ask_for_turn_of_all(edit self) {
  if @timeline.chart.drifting_fields().is_empty() {
    return @warn("There's no drifting ice to turn.")
  }

  @ask_about_hour(:turn_of_all)
}

// The answer is about the hour that's shown, so that mustn't move on while it's being typed.
fn App.ask_about_hour(edit self, take question: Question) {
  (@prompt, @is_playing) = (Prompt { question }, false)
}

// An answer that's refused leaves the prompt open.
pub fn App.submit_answer(edit self) {
  asked = @prompt.take() else return
  @apply_answer(asked.question, asked.answer) catch refusal {
    @prompt = Prompt { ..asked, refusal }
  }
}

fn App.apply_answer(edit self, question: Question, answer: Str) {
  match question {
    :drift_of_new(outline) => {
      drift = drift_or_fixed(answer)
      @timeline.change((edit drawn) => drawn.fields.push(Field { outline, drift }))
      @sketch = none
    }
    :drift_of(index) => {
      (hour, drift) = (@timeline.hour, drift_or_fixed(answer))
      @timeline.change((edit drawn) => drawn.fields[index].correct(hour, drift))
    }
    :turn_of(index) => @turn([index], answer)
    :turn_of_all => @turn(@timeline.chart.drifting_fields(), answer)
    :position => {
      @cursor = typed.position(answer) else fail Refusal.unreadable
      if not @viewport.shows(@cursor) { @viewport.center = @cursor }
    }
  }
}

// Returns none for shore-fixed ice.
fn drift_or_fixed(answer: Str) -> Drift? {
  if typed.is_word(answer, "fixed") { return none }
  typed.drift(answer) else fail Refusal.unreadable
}

// Sets or removes the turn that each of these fields has at the hour shown, as one change.
fn App.turn(edit self, indexes: [Size], answer: Str) {
  hour = @timeline.hour
  if typed.is_word(answer, "none") {
    if not indexes.any(index => @timeline.chart.fields[index].turns_at(hour)) {
      fail Refusal.no_turn_to_remove
    }

    @timeline.change((edit drawn) => for index in indexes { drawn.fields[index].remove_turn(hour) })
  } else {
    drift = drift_or_fixed(answer) else fail Refusal.turn_to_fixed
    @timeline.change(
      (edit drawn) => for index in indexes { drawn.fields[index].set_drift(hour, drift) }
    )
  }
}
