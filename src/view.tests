// These tests type at the view, with no terminal.
import ./bay { against_the_shore, toward, west_field }
import ./chart { Chart, Drift, Field, Turn }
import ./chart_json
import ./earth
import ./export
import ./plane { Point }
import ./samples { channel, east_1kn, north_1kn, rectangle, two_fields }

const escape = "\x1b"
const backspace = "\x7f"
const delete = "\x1b[3~"

type Bridge { app: App, session: ui.Session }

fn open(take drawn: Chart = Chart {}) -> Bridge {
  var bridge = Bridge { app: App.new(drawn), session: ui.Session.new((80, 24)) }
  _ = bridge.press("")
  bridge
}

// Returns the text on the screen after these keys are typed.
fn Bridge.press(edit self, typed: Str) -> Text {
  @session.send_keys(typed, uses_alt: false)
  @session.render((edit provider) => with ui.View = edit provider { show(edit @app) }).text()
}

test "the cursor starts off Oulu, and the arrows move it" {
  var bridge = open()
  expect bridge.press("").contains("65°00.00'N 024°00.00'E")
  expect bridge.press("\x1b[C\x1b[A").contains("65°00.25'N 024°00.77'E")
}

test "the cursor comes back to the same point after the map has scrolled" {
  var bridge = open()
  _ = bridge.press("lk")
  start = bridge.app.cursor
  _ = bridge.press("LLLLLLLLLKKKKKKKjjjjJJJJJJHHHHHHHHH")
  expect bridge.app.cursor == start
}

test "the cursor stops at the edge of the world" {
  expect open().press("-".repeat(40) + "KL".repeat(20)).contains("85°00.00'N 180°00.00'E")
}

fn with_shoal() -> Chart {
  Chart { ..two_fields(north_1kn), shoals: [rectangle(1000, 2000, 4000, 7000)] }
}

test "a chart opens with all of it in view, and each thing has its own pattern" {
  screen = open(with_shoal()).press("")
  for mark in ["/", "↑", "+", "C1", "├─────────┤ 5.1 nm"] { expect screen.contains(mark) }
}

test "the status line says what's under the cursor" {
  var bridge = open(with_shoal())
  expect bridge.press("h").contains("W  shore-fixed ice")
  expect bridge.press("lllll").contains("E  ice drifting 1.00 kn toward 000°")
  expect bridge.press("K").contains("E  shoal, ice drifting")
  expect bridge.press("LLLLLLLL").contains("E  open water")
  expect bridge.press("v").contains("00°00.00'N 000°00.00'E")
}

test "a screen of any size can be drawn" (columns: u8, rows: u8, seed: u64) {
  var bridge = open(each(samples.random_chart(seed), samples.turning_chart(seed)))
  bridge.session.resize((Int(columns) % 100, Int(rows) % 40))
  _ = bridge.press("Lv")
}

fn chart_after(keys: Str) -> Chart {
  var bridge = open()
  _ = bridge.press(keys)
  bridge.app.timeline.chart.value
}

test "each tool adds its shape, with the cursor as the last corner" {
  drawn = chart_after("fL K\rdL K \r0.4 se\rsL K H\rcLL\r")
  expect drawn.fields.map(field => field.drift) == [none, Drift { speed: 40, toward: 135 }]
  expect drawn.fields.all(field => field.outline.corners.size == 3)
  expect drawn.shoals.map(shoal => shoal.corners.size) == [4]
  expect drawn.channels.map(channel => channel.corners.size) == [2]
}

test "an outline that crosses itself is refused, and Backspace mends it" {
  var bridge = open()
  expect bridge.press("fL KH L\r").contains("can't cross or touch itself")
  expect bridge.press(backspace).contains("Drawing shore-fixed ice")
  _ = bridge.press("\r")
  expect bridge.app.timeline.chart.fields.size == 1 and bridge.app.sketch is none
}

test "a shape isn't lost to a stray key, but Esc drops it" {
  var bridge = open()
  expect bridge.press("c\r").contains("a channel needs two ends")
  expect bridge.press("Lq").contains("Finish this shape") and not bridge.session.has_quit()
  _ = bridge.press(escape)
  expect bridge.app.sketch is none and bridge.app.timeline.chart.value == Chart {}
}

// Returns the bottom line after a key is typed in the middle of a shape, which it leaves as it was.
fn while_drawing(key: Str) -> Text {
  var bridge = open()
  _ = bridge.press("cL")
  drawing = bridge.app.sketch else panic("c starts a channel")
  screen = bridge.press(key)
  expect bridge.app.timeline.hour == 0 and bridge.app.sketch == drawing
  screen.lines()[23].trim_end()
}

test "while a shape is being drawn, some of the keys that have to wait say so, and some don't" {
  for key in "fdscmwWxureq[],.pt".chars {
    expect while_drawing("{key}") == "Finish this shape with Enter first, or drop it with Esc."
  }

  for key in ["}", "\{", ">", "<", "0", "n", delete] {
    expect while_drawing(key).starts_with("Drawing a channel:")
  }
}

test "a drift that can't be read is asked for again, and Esc goes back to the outline" {
  var bridge = open()
  expect bridge.press("dL K\r40 135\r").contains("The speed is 0 to 10")
  expect bridge.press(escape).contains("Drawing drifting ice")
  expect bridge.app.timeline.chart.fields.is_empty()
}

test "m changes how the field under the cursor moves" {
  expect chart_after("fL K\rm1 90\r").fields[0].drift == Drift { speed: 100, toward: 90 }
  expect chart_after("dL K\r1 90\rmFixed\r").fields[0].drift is none
  expect open().press("m").contains("no ice under the cursor")
}

test "the cursor lands exactly on a corner that was drawn at another zoom" {
  var bridge = open()
  _ = bridge.press("+++fLlkk Klll\r")
  corner = bridge.app.cursor
  _ = bridge.press("--LH")
  expect bridge.app.cursor == corner
}

test "advancing the hour shears the channel, and carries a stretch over the shoal" {
  var bridge = open(with_shoal())
  expect bridge.press("").contains("C1 8.0 nm whole")
  sheared = bridge.press("]")
  expect sheared.contains("+1 h") and sheared.contains("G1 1.0 nm sheared")
  expect bridge.press("n").contains("C1-G1: sheared apart, with 1.0 nm of ice to break.")
  aground = bridge.press("]]")
  expect aground.contains("C1 5.0 nm usable") and aground.contains("G2 3.0 nm SHOAL")
  expect aground.contains("!!!!!!")
  expect bridge.press("nn").contains("C1-G2: the channel is over a SHOAL")
}

test "n and the side panel both warn of a shoal in a gap at the chart's edge" {
  screen = open(bay.at_the_edge()).press("}n")
  expect screen.contains("G1 4.8 nm SHOAL")
  expect screen.contains(
    "C1-G1: the channel is off the edge of the chart, with a SHOAL between the ends."
  )
}

test "the side panel calls a gap at the chart's edge uncharted, if there's no shoal in it" {
  expect open(Chart { ..bay.at_the_edge(), shoals: [] }).press("}").contains("G1 4.8 nm uncharted")
}

test "the side panel is shown at 78 columns, and not at 77" {
  var bridge = open(chart_json.decode(bay.example))
  bridge.session.resize((78, 24))
  expect bridge.press("").contains("Channels")
  bridge.session.resize((77, 24))
  expect not bridge.press("").contains("Channels")
}

test "a long stretch, a long gap and its ice to break have their full miles on the screen" {
  // In an hour the field is over all of the channel along 20°E, and none of the other.
  var bridge = open(Chart {
    fields: [Field { outline: bay.box(69.0, 83.0, 19.0, 19.9), drift: toward(90, 300) }],
    channels: [20.0, 30.0].map(east => bay.channel_through([(70.0, east), (82.0, east)])),
  })

  screen = bridge.press("]n")
  expect screen.contains("C2 720.0 nm whole") and screen.contains("G1 720.0 nm closed")
  expect screen.contains("C1-G1: closed by ice, with 720.0 nm of ice to break.")
}

// A channel runs 20 miles east from a small field, through open water.
fn with_open_water() -> Chart {
  Chart {
    fields: [Field { outline: rectangle(-2000, -1000, 0, 1000), drift: east_1kn }],
    shoals: [rectangle(21_000, -500, 22_000, 500)],
    channels: [channel([(-1000, 0), (20_000, 0)])],
  }
}

test "the map and n show open water where it has drifted to" {
  var bridge = open(with_open_water())

  // The key beside the map has three of these marks.
  expect bridge.press("").count("!") == 3
  aground = bridge.press("]]]")
  expect aground.count("!") > 3 and aground.contains("G1 1.0 nm SHOAL")
  expect bridge.press("n").contains("C1-G1: the channel is over a SHOAL")
  expect bridge.app.cursor == Point { x: 21_500, y: 0 }
  expect bridge.press("]".repeat(21) + "n").contains("No channel has a gap")
}

test "v shows all of a channel, though its open water has drifted past everything else" {
  var bridge = open(with_open_water())
  _ = bridge.press("}}}v")
  expect bridge.app.viewport.shows(Point { x: 38_000, y: 0 })
}

test "going back to the starting hour restores the screen" {
  var bridge = open(with_shoal())
  original = bridge.press("")
  expect bridge.press("]]}") != original
  expect bridge.press("\{[[") == original
  expect bridge.press("}".repeat(41)).contains("+240 h  ━")
  expect bridge.press("0[") == original
}

test ". and , go an hour at a time, and > and < go six" {
  var bridge = open(chart_json.decode(bay.example))
  expect slider(bridge.press("..>,")).starts_with("+7 h")
  expect slider(bridge.press("<")).starts_with("+1 h")
}

test "p plays the hours until it's pressed again" {
  var bridge = open(with_shoal())
  _ = bridge.press("p")
  for _ in 0..3 {
    bridge.session.advance(250ms)
    _ = bridge.press("")
  }

  _ = bridge.press("p")
  bridge.session.advance(1s)
  expect bridge.press("").contains("+3 h")
}

test "\"no gap at this hour\" isn't left on the screen while the channel shears" {
  var bridge = open(with_shoal())
  _ = bridge.press("pn")
  bridge.session.advance(250ms)
  screen = bridge.press("")
  expect not (screen.contains("No channel has a gap") and screen.contains("sheared"))
}

test "at a later hour nothing can be drawn, but a field's drift can be changed" {
  var bridge = open(with_shoal())
  expect bridge.press("]c").contains("drawn at the starting hour") and bridge.app.sketch is none
  expect bridge.press("llm2 0\r").contains("G1 2.0 nm sheared")
  expect bridge.press("u").contains("G1 1.0 nm sheared")
  expect bridge.press("r").contains("G1 2.0 nm sheared")
}

test "x erases the channel, then the shoal, then the ice, one at a time" {
  var bridge = open(Chart { ..with_shoal(), shoals: [rectangle(-500, -500, 500, 500)] })
  expect bridge.press("]x").contains("erased at the starting hour")
  expect bridge.press("0x").contains("Erased channel C1")
  expect bridge.press("x").contains("Erased a shoal")
  _ = bridge.press("x")
  expect bridge.app.timeline.chart.value == Chart { fields: [with_shoal().fields[1]] }
  expect bridge.press("xx").contains("nothing under the cursor")
}

test "Delete erases a channel, as x does" {
  var bridge = open()
  _ = bridge.press("g-0.00002 -0.00002\rcg0.1 0.1\r\r")
  expect bridge.press(each("x", delete)).contains("Erased channel C1")
  expect bridge.drawn() == Chart {}
}

test "u undoes each change and r redoes it, until something else is changed" {
  var bridge = open(with_shoal())
  _ = bridge.press("xm1 90\rsL K\r")
  changed = bridge.app.timeline.chart.value
  expect bridge.press("uuuu").contains("nothing to undo")
  expect bridge.app.timeline.chart.value == with_shoal()
  _ = bridge.press("rrr")
  expect bridge.app.timeline.chart.value == changed
  expect bridge.press("ucH\rr").contains("nothing to redo")
}

test "at a later hour, u doesn't erase a channel and r doesn't draw one" {
  expect chart_after("cHH\r}u0").channels.size == 1
  expect chart_after("cHH\ru}r0").channels.is_empty()
  expect open().press("cHH\r}u").contains("undone at the starting hour")
  expect chart_after("cHH\r}u0u").channels.is_empty()
}

test "g puts a corner at an exact position" {
  drawn = chart_after("g60 10N 25 00E\rcg59 55.25N 24 58E\r\r")
  expect drawn.channels[0].corners.map(reading.describe)
    == ["60°10.00'N 025°00.00'E", "59°55.25'N 024°58.00'E"]
  expect open().press("gOulu\r").contains("isn't a position")
}

test "just south and west of 0° 0°, the cursor's line says S and W, and the radio list N and E" {
  var bridge = open()
  expect bridge.press("g-0.00002 -0.00002\r").lines()[22].starts_with("00°00.00'S 000°00.00'W")
  _ = bridge.press("cg0.1 0.1\r\r")
  expect export.to_text(bridge.app.timeline, "bay").lines()[3] == "1. 00°00.0'N 000°00.0'E"
}

test "? lists all the keys, and q closes the list without quitting" {
  var bridge = open()
  expect bridge.press("?").contains("the chart is saved as you go")
  expect not bridge.press("q").contains("Esc closes") and not bridge.session.has_quit()
}

fn Bridge.drawn(self) -> Chart { @app.timeline.chart.value }

fn Bridge.turns(self) -> List<List<Turn>> { @drawn().fields.map(field => field.turns) }

// The ends of the chart's one section, as they're exported.
fn Bridge.stretch_at(self, hour: Hour) -> Text {
  [section] = bay.exported(@drawn(), hour) else panic("it has more than one")
  section.cut(':').0
}

// The cursor is in West, wherever these tests let that drift to.
fn open_on_west() -> Bridge {
  var bridge = open(Chart { fields: [west_field(toward(180))], channels: [bay.inside_west()] })
  _ = bridge.press("g65.01 23.85\r")
  bridge
}

test "w gives the field under the cursor a turn at the hour shown" {
  var bridge = open_on_west()
  expect bridge.press("}}w").contains("Turn the ice under the cursor from +12 h")
  expect bridge.press("0.2 E\r").contains("E  ice drifting 0.20 kn toward 090°")
  expect bridge.drawn().fields == [bay.turning_at_12(west_field(toward(180)), toward(90, 20))]
}

test "w replaces or removes that hour's turn, and leaves the others" {
  var bridge = open_on_west()
  _ = bridge.press("}}w0.2 E\r\{w0.1 S\r]w0 N\r[w0.3 S\r")
  (first, last) = (Turn { hour: 6, drift: toward(180) }, Turn { hour: 12, drift: toward(90, 20) })
  expect bridge.turns() == [[first, Turn { hour: 7, drift: toward(0, 0) }, last]]
  _ = bridge.press("]w None\r")
  expect bridge.turns() == [[first, last]]
}

test "at the starting hour, w and W set the starting drift and keep the turns" {
  var bridge = open(against_the_shore())
  expect bridge.press("g65.05 23.7\r{each("w", "W")}").contains("from the start")
  _ = bridge.press("0.1 N\r")
  var wanted = against_the_shore()
  wanted.fields[0].drift = toward(0, 10)
  expect bridge.drawn() == wanted
}

test "W turns every drifting field, wherever the cursor is, as one step of undo" {
  north = Field { outline: bay.box(65.1, 65.3, 23.5, 24.0), drift: toward(270) }
  drawn = Chart {
    fields: [west_field(toward(270, 10)), north, bay.field_between(24.0, 24.5, none)],
    channels: [bay.channel_through([(65.05, 23.75), (65.2, 23.75)])],
  }

  var bridge = open(drawn)
  expect bridge.press("g64 22\r}}W").contains("Turn all drifting ice from +12 h")
  _ = bridge.press("0.2 270\r")
  turn = Turn { hour: 12, drift: toward(270, 20) }
  expect bridge.turns() == [[turn], [turn], []]
  for (hour, gap) in [
    (12, "gap 65.1000 23.7026 to 65.1000 23.6070"),
    (24, "gap 65.1000 23.6074 to 65.1000 23.5118"),
    (48, "gap 65.1000 23.4170 to 65.1000 23.3214"),
  ] {
    sections = bay.exported(bridge.drawn(), Hour(hour))
    expect sections.size == 3 and sections[1].starts_with(gap)
  }

  _ = bridge.press("}u")
  expect bridge.drawn() == drawn
}

test "W with none removes this hour's turn from the fields that have one" {
  var drawn = against_the_shore()
  drawn.fields[1].drift = toward(0)
  drawn.fields[1].turns = [Turn { hour: 6, drift: toward(90) }]
  var bridge = open(drawn)
  _ = bridge.press("}}Wnone\r")
  expect bridge.turns() == [[], drawn.fields[1].turns]
}

test "a turn that can't be made is refused with a reason, and changes nothing" {
  (keys, reason) = each(
    ("g65.05 24.2\r}w", "Shore-fixed ice can't turn"),
    ("g65.05 24.2\rw", "Shore-fixed ice can't turn"),
    ("g64 22\r}w", "no ice under the cursor"),
    ("g65.05 23.8\r}wnone\r", "no turn to remove"),
    ("g65.05 23.8\rwnone\r", "no turn to remove"),
    ("}Wnone\r", "no turn to remove"),
    ("g65.05 23.8\r}wfixed\r", "A turn can't fix ice"),
    ("Wfixed\r", "A turn can't fix ice"),
    ("}}Wfixed\r", "A turn can't fix ice"),
    ("}}W11 N\r", "The speed is 0 to 10"),
    ("c{each("w", "W")}", "Finish this shape"),
  )

  var bridge = open(against_the_shore())
  expect bridge.press(keys).contains(reason)
  expect bridge.drawn() == against_the_shore()
  expect open().press("fL K\r}W").contains("no drifting ice")
}

test "m corrects the drift at the hour shown, from the hour when that began" {
  var bridge = open_on_west()
  _ = bridge.press("}}w0.2 E\r")
  expect bridge.press("}m").contains("Correct the ice under the cursor from +12 h")
  _ = bridge.press("0.4 90\r")
  expect bridge.stretch_at(12) == "usable 64.9899 23.6000 to 64.9899 23.9000"
  expect bridge.stretch_at(24) == "usable 64.9899 23.7896 to 64.9899 24.0896"

  expect bridge.press("\{\{m").contains("Correct the ice under the cursor from the start")
  _ = bridge.press("0.1 180\r")
  expect bridge.stretch_at(24) == "usable 65.0300 23.7896 to 65.0300 24.0896"
  _ = bridge.press("}wnone\r")
  expect bridge.stretch_at(24) == "usable 65.0100 23.6000 to 65.0100 23.9000"
  _ = bridge.press("}}u")
  expect bridge.stretch_at(24) == "usable 65.0300 23.7896 to 65.0300 24.0896"
}

test "m at a turn's own hour corrects that turn, even if it repeated the drift before it" {
  var bridge = open_on_west()
  _ = bridge.press("}}w0.3 S\rm0.2 E\r")
  expect bridge.drawn().fields == [bay.turning_at_12(west_field(toward(180)), toward(90, 20))]
}

test "m with fixed drops all of a field's turns, and u brings them back" {
  var bridge = open_on_west()
  _ = bridge.press("}w0.1 E\r}w0.2 E\r")
  turned = bridge.drawn()
  expect bridge.press("[m").contains("holds from the start and drops all of its")
  _ = bridge.press("fixed\r")
  expect bridge.drawn().fields == [bay.field_between(23.5, 24.0, none)]
  _ = bridge.press("u")
  expect bridge.drawn() == turned
}

test "the play stops while a drift is typed, so it's for the hour that was shown" {
  var bridge = open_on_west()
  _ = bridge.press("}w0.1 S\rp{each("m", "w", "W")}")
  bridge.session.advance(250ms)
  expect bridge.press("").contains("from +6 h")
  _ = bridge.press("0.3 E\r")
  expect bridge.turns() == [[Turn { hour: 6, drift: toward(90) }]]
}

// West drifts south, and turns east at each of these hours.
fn open_with_turns(hours: [chart.TurnHour]) -> Bridge {
  turns = hours.map(hour => Turn { hour, drift: toward(90, 20) })
  var bridge = open(Chart { fields: [Field { ..west_field(toward(180)), turns }] })
  _ = bridge.press("g65.01 23.85\r")
  bridge
}

test "the arrows and the cursor's line give the drift from this hour on, and its next turn" {
  var bridge = open_with_turns([12, 13])
  before = bridge.press("}}[")
  expect before.contains("ice drifting 0.30 kn toward 180° until +12 h")
  expect before.contains("↓") and not before.contains("→")
  after = bridge.press("]")
  expect after.contains("ice drifting 0.20 kn toward 090° until +13 h")
  expect after.contains("→") and not after.contains("↓")
  expect bridge.press("]").lines()[22].trim().ends_with("toward 090°")
}

test "the cursor's longest line fits the screen" {
  drift = toward(180, 1000)
  field = Field { ..west_field(drift), turns: [Turn { hour: 240, drift }] }
  expect open(Chart { fields: [field], shoals: [field.outline] })
    .press("")
    .contains("shoal, ice drifting 10.00 kn toward 180° until +240 h")
}

fn slider(screen: Str) -> Text { screen.lines()[21].trim() }

test "the slider marks each turn, however late it is" {
  var bridge = open_with_turns([12, 48])
  expect slider(bridge.press("")) == "Start   ●{"─".repeat(14)}◆{"─".repeat(45)}◆  +48 h"
  expect slider(bridge.press("}}")) == "+12 h   {"━".repeat(15)}◉{"─".repeat(45)}◆  +48 h"
  expect slider(open_with_turns([240]).press("")) == "Start   ●{"─".repeat(60)}◆  +240 h"
}

test "t goes to any field's next turn, and from the last round to the first" {
  var drawn = against_the_shore()
  drawn.fields[1].drift = toward(0)
  drawn.fields[1].turns = [Turn { hour: 5, drift: toward(0) }, Turn { hour: 12, drift: toward(0) }]
  var bridge = open(drawn)
  for (keys, hour) in [("t", 5), ("t", 12), ("t", 5), ("]t", 12), ("}}t", 5)] {
    expect slider(bridge.press(keys)).starts_with("+{hour} h")
  }

  expect not bridge.press("pt").contains("no turns") and not bridge.app.is_playing
  expect open(with_shoal()).press("]t").contains("There are no turns")
}

test "the list of keys covers turns and the radio list, and all of it fits the screen" {
  screen = open().press("?")
  for text in [
    "Esc closes this",
    "from when that began",
    "or all drifting ice at this hour",
    "none to remove this hour's turn",
    "marks each as ◆",
    "as CSV, GPX and a text list",
    "the chart is saved as you go",
    "╰{"─".repeat(68)}╯",
  ] {
    expect screen.contains(text)
  }
}

const some_keys = [
  "h",
  "J",
  "K",
  "L",
  "+",
  "---",
  "v",
  "f",
  "d",
  "s",
  "c",
  " ",
  "L K\r",
  "\r",
  "1 90\r",
  escape,
  backspace,
  "m",
  "w",
  "W",
  "none\r",
  "fixed\r",
  "g",
  "x",
  "u",
  "r",
  "]",
  "}",
  "0",
  "n",
  "t",
  "?",
]

test "whatever is pressed, the cursor stays in view and the chart can be saved" (
  choices: List<u8>,
) {
  var bridge = open(with_shoal())
  for choice in choices.first_items(25) {
    _ = bridge.press(some_keys[choice % some_keys.size])
    expect earth.is_on_chart(bridge.app.cursor) and bridge.app.viewport.shows(bridge.app.cursor)
    expect bridge.app.sketch is none or bridge.app.timeline.hour == 0
  }

  drawn = bridge.app.timeline.chart.value
  expect chart_json.decode(chart_json.encode(drawn)) == drawn
}

test "whatever is pressed at a later hour, the shapes stay as they were drawn" (choices: List<u8>) {
  // This leaves shapes both to undo and to redo.
  var bridge = open(with_shoal())
  _ = bridge.press("xcHH\rsL K\ru}")
  original = bridge.app.timeline.chart.corners()
  for choice in choices.first_items(25) {
    if bridge.app.timeline.hour == 0 { break }
    _ = bridge.press(some_keys[choice % some_keys.size])
    expect bridge.app.timeline.chart.corners() == original
  }
}

test "whatever is pressed during play, the hour goes on only if there's no notice" {
  var bridge = open(with_shoal())
  _ = bridge.press("{each("", "]")}p{each(some_keys)}")
  hour = bridge.app.timeline.hour
  bridge.session.advance(250ms)
  _ = bridge.press("")
  expect bridge.app.notice is none or bridge.app.timeline.hour == hour
}

test "a chart of the whole world, at the top speed and the last hour, is drawn at every zoom" {
  var bridge = open()
  _ = bridge.press("g85 -180\rdg85 180\r g84 0\r\r10 NE\r")
  _ = bridge.press("sg-85 -180\r g-85 180\r\rg85 -179\rcg85 179\r g-85 -180\r\r")
  expect bridge.press("}".repeat(40) + "nv").contains("+240 h")
  for _ in 0..36 { expect bridge.press("+n").contains("C1-G") }
  for _ in 0..36 { expect bridge.press("-n").contains("C1-G") }
}
